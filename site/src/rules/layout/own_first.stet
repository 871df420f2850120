// Where there's too little room in an update, gives it to the services' own copies first.
part of layout

// Whether the copy would have a place on the machine instead of all its extra copies, other than
// any among its first `settled`.
pub spec fn could_replace_extras(replica: Replica, machine: Machine, settled: Size) -> Bool {
  require settled <= machine.replicas.size

  others = machine.replicas[..settled] + machine.replicas[settled..].filter(it => not it.is_extra)
  others.sum(it => it.need.cpu) + replica.need.cpu <= machine.room.cpu
    and others.sum(it => it.need.memory) + replica.need.memory <= machine.room.memory
    and not (replica.is_solitary and solitary_copies_in(others, replica.service) > 0)
}

// Whether no own copy that's left out could have had the place of any extra ones.
pub spec fn starts_own_first(all_up: Layout) -> Bool {
  every replica in all_up.waiting {
    replica.is_extra
      or every machine in all_up.machines { not could_replace_extras(replica, machine, 0) }
  }
}

// The same after a zone is lost, of the extra copies that weren't already running where they are.
pub spec fn restarts_own_first(after: Layout, all_up: Layout) -> Bool {
  stays_put(after, all_up) and every replica in after.waiting {
    replica.is_extra or every position, machine in after.machines {
      after.cluster.zone_of(position) == after.lost
        or not could_replace_extras(replica, machine, all_up.machines[position].replicas.size)
    }
  }
}

pub spec fn own_left_out(layout: Layout) -> Int { layout.waiting.count(it => not it.is_extra) }

// Whether it leaves out some extra copies, and no others.
pub fn Layout.only_delays_the_update(self) -> Bool {
  claim result == (@waiting.any(it => it.is_extra) and own_left_out(self) == 0)

  not @waiting.is_empty() and @waiting.all(it => it.is_extra)
}

// Starts the packing's extra copies in the gaps of a layout of its other ones.
pub fn Layout.with_extras(self, packing: Packing) -> Layout {
  proved require @lost is none and every machine in @machines { machine.room == packing.room }
  proved require is_permutation(
    replicas_on(@machines) + @waiting,
    replicas_on(packing.machines).filter(it => not it.is_extra),
  )

  claim result.cluster == @cluster and result.lost is none and is_layout_of(result, packing)
  claim starts_own_first(result) and own_left_out(result) == own_left_out(self)

  var machines = @machines
  extras = packing.machines.flat_map(it => it.replicas).filter(it => it.is_extra)
  left = fill_gaps(edit machines, @cluster, @lost, extras)
  prove every replica in replicas_on(@machines) { not replica.is_extra }
  prove every machine in @machines {
    every replica in machine.replicas { replicas_on(@machines).has(replica) }
  }

  prove every machine in @machines { has_no_extras_after(machine, 0) }
  prove every replica in @waiting {
    every position, machine in machines {
      is_closed_to(machine, replica) and not could_replace_extras(replica, machine, 0)
    }
  } by {
    lost_no_place_to_extras(machine, @machines[position], replica, 0)
  }

  prove every replica in left { replica.is_extra }
  Layout { ..self, machines, waiting: @waiting + left }
}

// The same outages, but a lost zone's extra copies restart only in what the own ones leave.
pub fn Outages.restarting_own_first(self) -> Outages {
  claim result.packing == @packing and result.all_up == @all_up
  claim every zone, layout in result.layouts {
    restarts_own_first(layout, @all_up)
      and if @layouts[zone].waiting.is_empty() { layout == @layouts[zone] }
  }

  var layouts = List<Layout>()
  for layout in @layouts { layouts.push(layout.restarting_own_first(@all_up)) }
  Outages { ..self, layouts }
}

// Takes back the places that extra copies restarted in, and offers them again. An extra copy that
// was already running outside the lost zone stays put, as every copy there does.
fn Layout.restarting_own_first(self, all_up: Layout) -> Layout {
  proved require stays_put(self, all_up)
  claim result.cluster == @cluster and result.lost == @lost and restarts_own_first(result, all_up)
  claim is_permutation(
    replicas_on(result.machines) + result.waiting,
    replicas_on(@machines) + @waiting,
  )
  claim every position, machine in result.machines { machine.room == @machines[position].room }
  claim if @waiting.is_empty() { result == self }

  if @waiting.all(it => it.is_extra) { return self }

  var machines = List<Machine>(), homeless = copy @waiting
  for position, machine in @machines {
    invariant is_permutation(
      replicas_on(machines) + homeless,
      replicas_on(@machines[..position]) + @waiting,
    )

    is_down = @cluster.zone_of(position) == @lost
    settled = if is_down { 0 } else { all_up.machines[position].replicas.size }
    machines.push(machine.without_extras(settled: settled))
    homeless.append(machine.replicas[settled..].filter(it => it.is_extra))
  }

  own = fill_gaps(edit machines, @cluster, @lost, homeless.filter(it => not it.is_extra))
  spec with_own = machines
  prove every position, machine in machines {
    @cluster.zone_of(position) == @lost
      or has_no_extras_after(machine, all_up.machines[position].replicas.size)
  }

  extras = fill_gaps(edit machines, @cluster, @lost, homeless.filter(it => it.is_extra))
  prove every replica in own {
    every position, machine in machines {
      @cluster.zone_of(position) == @lost
        or (is_closed_to(machine, replica)
          and not could_replace_extras(replica, machine, all_up.machines[position].replicas.size))
    }
  } by {
    if @cluster.zone_of(position) != @lost {
      lost_no_place_to_extras(
        machine,
        with_own[position],
        replica,
        all_up.machines[position].replicas.size,
      )
    }
  }

  prove every replica in extras { replica.is_extra }
  Layout { ..self, machines, waiting: own + extras }
}
