// Lays a packing out over a cluster's zones, with all of them up and with each one lost.
import ./cluster { Cluster }
import ./gaps { Spots, are_closed_to, fill_gaps, fill_spots }
import ./machine { Machine, has_kept, keep_solitary_apart, replicas_on }
import ./packing { Packing }
import ./workload { Replica }

// Every machine of a cluster, by position. `waiting` has the copies that are left without one.
pub type Layout {
  pub readonly cluster: Cluster,
  pub readonly lost: Size?,
  pub readonly machines: List<Machine>,
  pub readonly waiting: List<Replica>,
}
  claim @machines.size == @cluster.size

  // Nothing runs in the zone that's lost.
  claim every position in 0..@machines.size {
    if @cluster.zone_of(position) == @lost { @machines[position].replicas.is_empty() }
  }

  // No machine has two copies of a service that's one to a machine.
  claim keep_solitary_apart(@machines)

  // A copy is only left out if no running machine has a place for it.
  claim every replica in @waiting { are_closed_to(replica, @machines, @cluster, @lost) }

// Whether the layout accounts for each of the packing's copies, on machines of the packing's size.
pub spec fn is_layout_of(layout: Layout, packing: Packing) -> Bool {
  is_permutation(replicas_on(layout.machines) + layout.waiting, replicas_on(packing.machines))
    and every machine in layout.machines { machine.room == packing.room }
}

// With every zone up. The packing's machines come first, and any others are spare.
pub fn lay_out(packing: Packing, cluster: Cluster) -> Layout {
  proved require keep_solitary_apart(packing.machines)

  spec spares = cluster.size - packing.machines.size
  claim result.cluster == cluster and result.lost is none and is_layout_of(result, packing)
  claim if spares >= 0 {
    result.waiting.is_empty()
      and result.machines[..packing.machines.size] == packing.machines
      and every spare in result.machines[packing.machines.size..] { spare.replicas.is_empty() }
  }

  loaded = min(packing.machines.size, cluster.size)
  var machines =
    packing.machines[..loaded] + List.filled(cluster.size - loaded, Machine(packing.room))
  prove packing.machines == packing.machines[..loaded] + packing.machines[loaded..]
  prove replicas_on(machines) == replicas_on(packing.machines[..loaded])
  homeless = packing.machines[loaded..].flat_map(it => it.replicas)
  waiting = fill_gaps(edit machines, cluster, none, homeless)
  Layout { cluster, lost: none, machines, waiting }
}

// With every zone up, and the packing's copies on the machines that are proposed for them, or else
// in any gap. A service's own copies get its first spots.
pub fn lay_out_at(packing: Packing, cluster: Cluster, spots: Spots) -> Layout {
  claim result.cluster == cluster and result.lost is none and is_layout_of(result, packing)

  copies = packing.machines.flat_map(it => it.replicas).sorted_by(it => it.is_extra)
  var machines = List.filled(cluster.size, Machine(packing.room))
  homeless = fill_spots(edit machines, cluster, none, copies, spots)
  waiting = fill_gaps(edit machines, cluster, none, homeless)
  Layout { cluster, lost: none, machines, waiting }
}

// Whether every copy that was outside the lost zone is still on the same machine.
pub spec fn stays_put(after: Layout, before: Layout) -> Bool {
  after.machines.size == before.machines.size and every position in 0..after.machines.size {
    after.cluster.zone_of(position) == after.lost
      or has_kept(after.machines[position], before.machines[position])
  }
}

// Whether each running machine is as it was, or else was spare and has a lost one's whole load.
pub spec fn moves_loads_whole(after: Layout, before: Layout) -> Bool {
  after.machines.size == before.machines.size and every position in 0..after.machines.size {
    now = after.machines[position]
    now.replicas.is_empty()
      or now == before.machines[position]
      or (before.machines[position].replicas.is_empty() and is_lost_load(now, before, after.lost))
  }
}

spec fn is_lost_load(load: Machine, before: Layout, lost: Size?) -> Bool {
  any position in 0..before.machines.size {
    before.cluster.zone_of(position) == lost and before.machines[position] == load
  }
}

// Whether the machines before position `end` are unchanged, except that the zone's are empty.
spec fn are_as_before(machines: [Machine], before: Layout, zone: Size, end: Size) -> Bool {
  end <= machines.size and end <= before.machines.size and every position in 0..end {
    if before.cluster.zone_of(position) == zone {
      machines[position].replicas.is_empty()
    } else {
      machines[position] == before.machines[position]
    }
  }
}

// The machines are all alike, so each spare one can take over the whole load of one that's lost.
// If there are too few of them, the other lost copies go wherever there's a gap.
fn lose_zone(all_up: Layout, packing: Packing, zone: Size) -> Layout {
  proved require is_layout_of(all_up, packing)
  proved require if all_up.cluster.size >= packing.machines.size {
    all_up.waiting.is_empty()
      and every spare in all_up.machines[packing.machines.size..] { spare.replicas.is_empty() }
  }

  claim result.cluster == all_up.cluster and result.lost == zone and is_layout_of(result, packing)
  claim stays_put(result, all_up)
  claim if all_up.cluster.survivors(zone) >= packing.machines.size {
    result.waiting.is_empty() and moves_loads_whole(result, all_up)
  }

  cluster = all_up.cluster
  first_spare = min(packing.machines.size, cluster.size)
  var machines = List<Machine>(), displaced = List<Machine>()
  for position in 0..first_spare {
    invariant is_permutation(
      replicas_on(machines) + replicas_on(displaced),
      replicas_on(all_up.machines[..position]),
    )
    invariant every machine in machines { machine.room == packing.room }
    invariant every machine in displaced { machine.room == packing.room }
    invariant every machine in displaced { is_lost_load(machine, all_up, zone) }
    invariant machines.size == position and are_as_before(machines, all_up, zone, position)
    invariant displaced.size == position - Cluster { ..cluster, size: position }.survivors(zone)

    if cluster.zone_of(position) == zone {
      displaced.push(all_up.machines[position])
      machines.push(Machine(packing.room))
    } else {
      machines.push(all_up.machines[position])
    }
  }

  // The first loads move first, since a packing's last machines tend to be its lightest.
  var moved: Size = 0
  for position in first_spare..cluster.size {
    invariant moved == min(
      displaced.size,
      Cluster { ..cluster, size: position }.survivors(zone) - (first_spare - displaced.size),
    )
    invariant is_permutation(
      replicas_on(machines) + replicas_on(displaced[moved..]),
      replicas_on(all_up.machines[..first_spare]),
    )
    invariant every machine in machines { machine.room == packing.room }
    invariant machines.size == position and are_as_before(machines, all_up, zone, first_spare)
    invariant machines.size == position and every spare in first_spare..position {
      machines[spare].replicas.is_empty() or is_lost_load(machines[spare], all_up, zone)
    }

    if cluster.zone_of(position) != zone and moved < displaced.size {
      machines.push(displaced[moved])
      moved += 1
    } else {
      machines.push(Machine(packing.room))
    }
  }

  prove every spare in first_spare..cluster.size { all_up.machines[spare].replicas.is_empty() }
  prove every position in 0..cluster.size {
    cluster.zone_of(position) == zone or has_kept(machines[position], all_up.machines[position])
  }

  prove all_up.machines == all_up.machines[..first_spare] + all_up.machines[first_spare..]
  prove replicas_on(all_up.machines[first_spare..]).is_empty()
  homeless = displaced[moved..].flat_map(it => it.replicas) + all_up.waiting
  waiting = fill_gaps(edit machines, cluster, zone, homeless)
  Layout { cluster, lost: zone, machines, waiting }
}

// What happens to a packing with every zone up, and as each one is lost in turn.
pub type Outages {
  pub readonly packing: Packing,
  pub readonly cluster: Cluster,
  pub readonly all_up: Layout,
  pub readonly layouts: List<Layout>,
}
  claim @all_up.lost is none and @all_up.cluster == @cluster and is_layout_of(@all_up, @packing)
  claim if @cluster.size >= @packing.machines.size { @all_up.waiting.is_empty() }
  claim @layouts.size == @cluster.zones
  claim every zone in 0..@layouts.size {
    @layouts[zone].lost == zone
      and @layouts[zone].cluster == @cluster
      and is_layout_of(@layouts[zone], @packing)
  }
  claim every layout in @layouts { stays_put(layout, @all_up) }
  claim every zone in 0..@layouts.size {
    if @cluster.survivors(zone) >= @packing.machines.size {
      @layouts[zone].waiting.is_empty() and moves_loads_whole(@layouts[zone], @all_up)
    }
  }

pub fn lose_each_zone(packing: Packing, cluster: Cluster) -> Outages {
  proved require keep_solitary_apart(packing.machines)
  claim result.packing == packing and result.cluster == cluster
  claim if every zone in 0..cluster.zones { cluster.survivors(zone) >= packing.machines.size } {
    result.is_resilient()
  }

  all_up = lay_out(packing, cluster)
  var layouts = List<Layout>()
  for zone in 0..cluster.zones { layouts.push(lose_zone(all_up, packing, zone)) }
  Outages { packing, cluster, all_up, layouts }
}

// Whether each machine has just the copies that it has during an update, less the extra ones.
pub spec fn is_without_extras(between: Layout, during: Layout) -> Bool {
  between.cluster == during.cluster
    and between.lost == during.lost
    and every position in 0..during.cluster.size {
      (now, then) = (between.machines[position], during.machines[position])
      now.room == then.room and now.replicas == then.replicas.filter(it => not it.is_extra)
    }
}

// The same outages between updates, with every other copy left where it is. `ordinary` is a packing
// of those copies, and gives the bound for them.
pub fn Outages.without_extras(self, ordinary: Packing) -> Outages {
  proved require ordinary.room == @packing.room
  proved require is_permutation(
    replicas_on(ordinary.machines),
    replicas_on(@packing.machines).filter(it => not it.is_extra),
  )

  // With fewer machines, a copy that's left out might fit where an extra one was.
  proved require @cluster.size >= @packing.machines.size
  proved require if @cluster.zones > 1 {
    every zone in 0..@cluster.zones { @cluster.survivors(zone) >= @packing.machines.size }
  }

  claim result.packing == ordinary and result.cluster == @cluster
  claim is_without_extras(result.all_up, @all_up)
  claim every zone in 0..@cluster.zones { is_without_extras(result.layouts[zone], @layouts[zone]) }

  all_up = @all_up.without_extras()
  var layouts = List<Layout>()
  for zone, during in @layouts {
    between = during.without_extras()
    proof loads_still_move_whole(during, @all_up, between, all_up)
    prove is_layout_of(between, ordinary)
    prove stays_put(between, all_up)
    prove if @cluster.survivors(zone) >= ordinary.machines.size {
      between.waiting.is_empty() and moves_loads_whole(between, all_up)
    }

    layouts.push(between)
  }

  Outages { packing: ordinary, cluster: @cluster, all_up, layouts }
}

fn Layout.without_extras(self) -> Layout {
  proved require @waiting.is_empty() or (@cluster.zones == 1 and @lost == 0)
  claim is_without_extras(result, self)
  claim result.waiting == @waiting.filter(it => not it.is_extra)
  claim replicas_on(result.machines) == replicas_on(@machines).filter(it => not it.is_extra)

  var machines = List<Machine>()
  for done, machine in @machines {
    invariant replicas_on(machines) == replicas_on(@machines[..done]).filter(it => not it.is_extra)

    machines.push(machine.without_extras())
  }

  Layout { ..self, machines, waiting: @waiting.filter(it => not it.is_extra) }
}

// Loads that move whole during an update still do without their extra copies.
proof fn loads_still_move_whole(
  after: Layout,
  before: Layout,
  calm_after: Layout,
  calm_before: Layout,
) {
  require is_without_extras(calm_after, after) and is_without_extras(calm_before, before)
  claim if moves_loads_whole(after, before) { moves_loads_whole(calm_after, calm_before) }
}

// With that zone lost, or with none.
pub fn Outages.layout_with(self, lost: Size?) -> read Layout {
  require if lost is some(zone) { zone < @cluster.zones }
  claim result.lost == lost and result.cluster == @cluster

  if lost is some(zone) { @layouts[zone] } else { @all_up }
}

pub fn Outages.is_resilient(self) -> Bool {
  // Whichever zone is lost, every copy is on a machine.
  claim if result {
    every layout in @layouts {
      is_permutation(replicas_on(layout.machines), replicas_on(@packing.machines))
    }
  }

  @layouts.all(layout => layout.waiting.is_empty())
}

// A layout that has room for every copy has no fewer machines running than the packing's bound.
pub proof fn fits_only_above_the_bound(layout: Layout, packing: Packing) {
  require is_layout_of(layout, packing) and layout.waiting.is_empty()
  claim layout.cluster.survivors(layout.lost) >= packing.at_least

  running = running_among(layout, layout.machines.size)
  prove every machine in running { machine.room == packing.room }
}

// The machines before position `end` that aren't in the lost zone.
spec fn running_among(layout: Layout, end: Size) -> List<Machine> {
  require end <= layout.machines.size
  claim result.size == Cluster { ..layout.cluster, size: end }.survivors(layout.lost)
  claim replicas_on(result) == replicas_on(layout.machines[..end])
  claim every machine in result { layout.machines.has(machine) }

  if end == 0 { return [] }
  earlier = running_among(layout, end - 1)
  if layout.cluster.zone_of(end - 1) == layout.lost {
    earlier
  } else {
    earlier + [layout.machines[end - 1]]
  }
}
