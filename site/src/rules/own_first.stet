// Where there's too little room in an update, gives it to the services' own copies first.
part of layout

// Whether it leaves out some extra copies, and no others.
pub fn Layout.only_delays_the_update(self) -> Bool {
  not @waiting.is_empty() and @waiting.all(it => it.is_extra)
}

// Starts the packing's extra copies in the gaps of a layout of its other ones.
pub fn Layout.with_extras(self, packing: Packing) -> Layout {
  var machines = @machines
  extras = packing.machines.flat_map(it => it.replicas).filter(it => it.is_extra)
  left = fill_gaps(edit machines, @cluster, @lost, extras)
  Layout { ..self, machines, waiting: @waiting + left }
}

// The same outages, but a lost zone's extra copies restart only in what the own ones leave.
pub fn Outages.restarting_own_first(self) -> Outages {
  var layouts = List<Layout>()
  for layout in @layouts { layouts.push(layout.restarting_own_first(@all_up)) }
  Outages { ..self, layouts }
}

// Takes back the places that extra copies restarted in, and offers them again. An extra copy that
// was already running outside the lost zone stays put, as every copy there does.
fn Layout.restarting_own_first(self, all_up: Layout) -> Layout {
  if @waiting.all(it => it.is_extra) { return self }

  var machines = List<Machine>(), homeless = copy @waiting
  for position, machine in @machines {
    is_down = @cluster.zone_of(position) == @lost
    settled = if is_down { 0 } else { all_up.machines[position].replicas.size }
    machines.push(machine.without_extras(settled: settled))
    homeless.append(machine.replicas[settled..].filter(it => it.is_extra))
  }

  own = fill_gaps(edit machines, @cluster, @lost, homeless.filter(it => not it.is_extra))
  extras = fill_gaps(edit machines, @cluster, @lost, homeless.filter(it => it.is_extra))
  Layout { ..self, machines, waiting: own + extras }
}
