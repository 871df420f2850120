// Takes the extra copies out of an update's layouts, which gives the ones between updates.
part of layout

// Whether each machine has just the copies that it has during an update, less the extra ones.
pub spec fn is_without_extras(between: Layout, during: Layout) -> Bool {
  between.cluster == during.cluster
    and between.lost == during.lost
    and every position in 0..during.cluster.size {
      (now, then) = (between.machines[position], during.machines[position])
      now.room == then.room and now.replicas == then.replicas.filter(it => not it.is_extra)
    }
}

// The same outages between updates, with every other copy left where it is. `own_packing` is a
// packing of those copies, and gives the bound for them.
pub fn Outages.without_extras(self, own_packing: Packing) -> Outages {
  proved require own_packing.room == @packing.room
  proved require is_permutation(
    replicas_on(own_packing.machines),
    replicas_on(@packing.machines).filter(it => not it.is_extra),
  )

  // A copy that was left out might fit where an extra one was.
  proved require @places_every_copy()

  claim result.packing == own_packing and result.cluster == @cluster
  claim is_without_extras(result.all_up, @all_up)
  claim every zone in 0..@cluster.zones { is_without_extras(result.layouts[zone], @layouts[zone]) }
  claim result.places_every_copy()

  all_up = @all_up.without_extras()
  var layouts = List<Layout>()
  for zone, during in @layouts {
    between = during.without_extras()
    prove is_layout_of(between, own_packing)
    prove stays_put(between, all_up)
    layouts.push(between)
  }

  Outages { packing: own_packing, cluster: @cluster, all_up, layouts }
}

fn Layout.without_extras(self) -> Layout {
  proved require @waiting.is_empty() or (@cluster.zones == 1 and @lost == 0)
  claim is_without_extras(result, self)
  claim result.waiting == @waiting.filter(it => not it.is_extra)
  claim replicas_on(result.machines) == replicas_on(@machines).filter(it => not it.is_extra)

  var machines = List<Machine>()
  for done, machine in @machines {
    invariant replicas_on(machines) == replicas_on(@machines[..done]).filter(it => not it.is_extra)

    machines.push(machine.without_extras())
  }

  Layout { ..self, machines, waiting: @waiting.filter(it => not it.is_extra) }
}
