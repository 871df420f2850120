// Lays a packing out over a cluster's zones, with all of them up and with each one lost.
import ./cluster { Cluster }
import ./gaps { Spots, are_closed_to, fill_gaps, fill_spots }
import ./machine {
  Machine, has_kept, is_closed_to, keep_solitary_apart, replicas_on, solitary_copies_in,
}
import ./packing { Packing }
import ./resources { Resources }
import ./workload { Replica }

part own_first
part proofs/own_first

// Every machine of a cluster, by position. `waiting` has the copies that are left without one.
pub type Layout {
  pub readonly cluster: Cluster,
  pub readonly lost: Size?,
  pub readonly machines: List<Machine>,
  pub readonly waiting: List<Replica>,
}
  claim @machines.size == @cluster.size

  // Nothing runs in the zone that's lost.
  claim every position in 0..@machines.size {
    if @cluster.zone_of(position) == @lost { @machines[position].replicas.is_empty() }
  }

  // No machine has two copies of a service that's one to a machine.
  claim keep_solitary_apart(@machines)

  // A copy is only left out if no running machine has a place for it.
  claim every replica in @waiting { are_closed_to(replica, @machines, @cluster, @lost) }

// Whether the layout accounts for each of the packing's copies, on machines of the packing's size.
pub spec fn is_layout_of(layout: Layout, packing: Packing) -> Bool {
  is_permutation(replicas_on(layout.machines) + layout.waiting, replicas_on(packing.machines))
    and every machine in layout.machines { machine.room == packing.room }
}

// With every zone up. The packing's machines come first, and any others are spare.
pub fn lay_out(packing: Packing, cluster: Cluster) -> Layout {
  proved require keep_solitary_apart(packing.machines)

  spec spares = cluster.size - packing.machines.size
  claim result.cluster == cluster and result.lost is none and is_layout_of(result, packing)
  claim if spares >= 0 {
    result.waiting.is_empty()
      and result.machines[..packing.machines.size] == packing.machines
      and every spare in result.machines[packing.machines.size..] { spare.replicas.is_empty() }
  }

  loaded = min(packing.machines.size, cluster.size)
  var machines =
    packing.machines[..loaded] + List.filled(cluster.size - loaded, Machine(packing.room))
  prove packing.machines == packing.machines[..loaded] + packing.machines[loaded..]
  prove replicas_on(machines) == replicas_on(packing.machines[..loaded])
  homeless = packing.machines[loaded..].flat_map(it => it.replicas)
  waiting = fill_gaps(edit machines, cluster, none, homeless)
  Layout { cluster, lost: none, machines, waiting }
}

// With every zone up, and the packing's copies on the machines that are proposed for them, or else
// in any gap. A service's own copies get its first spots.
pub fn lay_out_at(packing: Packing, cluster: Cluster, spots: Spots) -> Layout {
  claim result.cluster == cluster and result.lost is none and is_layout_of(result, packing)

  copies = packing.machines.flat_map(it => it.replicas).sorted_by(it => it.is_extra)
  var machines = List.filled(cluster.size, Machine(packing.room))
  prove replicas_on(machines).is_empty()
  prove is_permutation(copies, replicas_on(packing.machines))
  homeless = fill_spots(edit machines, cluster, none, copies, spots)
  waiting = fill_gaps(edit machines, cluster, none, homeless)
  Layout { cluster, lost: none, machines, waiting }
}

// Whether every copy that was outside the lost zone is still on the same machine.
pub spec fn stays_put(after: Layout, before: Layout) -> Bool {
  after.machines.size == before.machines.size and every position in 0..after.machines.size {
    after.cluster.zone_of(position) == after.lost
      or has_kept(after.machines[position], before.machines[position])
  }
}

// Whether each running machine is as it was, or else was spare and has a lost one's whole load.
pub spec fn moves_loads_whole(after: Layout, before: Layout) -> Bool {
  after.machines.size == before.machines.size and every position in 0..after.machines.size {
    now = after.machines[position]
    now.replicas.is_empty()
      or now == before.machines[position]
      or (before.machines[position].replicas.is_empty() and is_lost_load(now, before, after.lost))
  }
}

spec fn is_lost_load(load: Machine, before: Layout, lost: Size?) -> Bool {
  any position in 0..before.machines.size {
    before.cluster.zone_of(position) == lost and before.machines[position] == load
  }
}

// How many of the machines aren't spare.
pub fn count_loaded(machines: [Machine]) -> Size {
  machines.count(it => not it.replicas.is_empty())
}

// Whether every copy has a machine, and the other zones have a spare for each of this one's loads.
pub fn Layout.has_spares_for(self, zone: Size) -> Bool {
  @waiting.is_empty() and count_loaded(@machines) <= @cluster.survivors(zone)
}

// Whether the machines before position `end` are unchanged, except that the zone's are empty.
spec fn are_as_before(machines: [Machine], before: Layout, zone: Size, end: Size) -> Bool {
  end <= machines.size and end <= before.machines.size and every position in 0..end {
    if before.cluster.zone_of(position) == zone {
      machines[position].replicas.is_empty()
    } else {
      machines[position] == before.machines[position]
    }
  }
}

// The instant that a zone is lost. `displaced` has the loads that were in it.
data Loss { machines: List<Machine>, displaced: List<Machine> }

fn take_down(all_up: Layout, packing: Packing, zone: Size) -> Loss {
  proved require is_layout_of(all_up, packing)
  claim is_permutation(
    replicas_on(result.machines) + replicas_on(result.displaced),
    replicas_on(all_up.machines),
  )
  claim result.machines.size == all_up.machines.size
  claim are_as_before(result.machines, all_up, zone, all_up.machines.size)
  claim every machine in result.machines { machine.room == packing.room }
  claim every load in result.displaced { is_lost_load(load, all_up, zone) }
  claim count_loaded(result.machines) + result.displaced.size == count_loaded(all_up.machines)

  var machines = List<Machine>(), displaced = List<Machine>()
  for position, machine in all_up.machines {
    invariant is_permutation(
      replicas_on(machines) + replicas_on(displaced),
      replicas_on(all_up.machines[..position]),
    )
    invariant machines.size == position and are_as_before(machines, all_up, zone, position)
    invariant every other in machines { other.room == packing.room }
    invariant every load in displaced { is_lost_load(load, all_up, zone) }
    invariant count_loaded(machines) + displaced.size == count_loaded(all_up.machines[..position])

    if all_up.cluster.zone_of(position) == zone and not machine.replicas.is_empty() {
      displaced.push(machine)
      machines.push(Machine(packing.room))
    } else {
      machines.push(machine)
    }
  }

  Loss { machines, displaced }
}

// Whether `after` is what comes of losing the zone, with every other copy left where it was.
pub spec fn is_loss_of(after: Layout, all_up: Layout, packing: Packing, zone: Size) -> Bool {
  after.cluster == all_up.cluster
    and after.lost == zone
    and is_layout_of(after, packing)
    and stays_put(after, all_up)
}

// The machines are all alike, so each spare one can take over the whole load of one that's lost.
// If there are too few of them, the other lost copies go wherever there's a gap.
fn lose_zone(all_up: Layout, packing: Packing, zone: Size) -> Layout {
  proved require is_layout_of(all_up, packing)
  claim is_loss_of(result, all_up, packing, zone)
  claim if all_up.has_spares_for(zone) {
    result.waiting.is_empty() and moves_loads_whole(result, all_up)
  }

  cluster = all_up.cluster
  Loss { machines: remaining, displaced } = take_down(all_up, packing, zone)

  // The first loads move first, since a packing's last machines tend to be its lightest.
  var machines = List<Machine>(), moved: Size = 0
  for position, machine in remaining {
    invariant moved == min(
      displaced.size,
      Cluster { ..cluster, size: position }.survivors(zone) - count_loaded(remaining[..position]),
    )
    invariant is_permutation(
      replicas_on(machines),
      replicas_on(remaining[..position]) + replicas_on(displaced[..moved]),
    )
    invariant machines.size == position and every earlier in 0..position {
      machines[earlier] == remaining[earlier]
        or (cluster.zone_of(earlier) != zone
          and remaining[earlier].replicas.is_empty()
          and is_lost_load(machines[earlier], all_up, zone))
    }

    if cluster.zone_of(position) != zone
        and machine.replicas.is_empty()
        and moved < displaced.size {
      machines.push(displaced[moved])
      moved += 1
    } else {
      machines.push(machine)
    }
  }

  homeless = displaced[moved..].flat_map(it => it.replicas) + all_up.waiting
  waiting = fill_gaps(edit machines, cluster, zone, homeless)
  Layout { cluster, lost: zone, machines, waiting }
}

// The lost copies restart on the machines that are proposed for them, or else in any gap.
pub fn restart_at(all_up: Layout, packing: Packing, zone: Size, spots: Spots) -> Layout {
  proved require is_layout_of(all_up, packing)
  claim is_loss_of(result, all_up, packing, zone)

  loss = take_down(all_up, packing, zone)
  var machines = loss.machines
  lost_copies = loss.displaced.flat_map(it => it.replicas)
  homeless = fill_spots(edit machines, all_up.cluster, zone, lost_copies, spots)
  waiting = fill_gaps(edit machines, all_up.cluster, zone, homeless + all_up.waiting)
  Layout { cluster: all_up.cluster, lost: zone, machines, waiting }
}

// The same layout, with spare machines added until there are `size`.
pub fn Layout.grown(self, room: Resources, size: Size) -> Layout {
  proved require @waiting.is_empty() and size >= @cluster.size
  claim result.cluster == Cluster { ..@cluster, size } and result.lost == @lost
  claim result.waiting.is_empty() and result.machines[..@machines.size] == @machines
  claim every spare in result.machines[@machines.size..] {
    spare.room == room and spare.replicas.is_empty()
  }

  claim replicas_on(result.machines) == replicas_on(@machines)
  claim count_loaded(result.machines) == count_loaded(@machines)

  spares = List.filled(size - @cluster.size, Machine(room))
  Layout { ..self, cluster: Cluster { ..@cluster, size }, machines: @machines + spares }
}

// What happens to a packing's copies with every zone up, and as each one is lost in turn.
pub type Outages {
  pub readonly packing: Packing,
  pub readonly cluster: Cluster,
  pub readonly all_up: Layout,
  pub readonly layouts: List<Layout>,
}
  claim @all_up.lost is none and @all_up.cluster == @cluster and is_layout_of(@all_up, @packing)
  claim @layouts.size == @cluster.zones
  claim every zone in 0..@layouts.size {
    @layouts[zone].lost == zone
      and @layouts[zone].cluster == @cluster
      and is_layout_of(@layouts[zone], @packing)
  }
  claim every layout in @layouts { stays_put(layout, @all_up) }

// Whether the lost loads move whole for each zone that has enough spare machines outside it.
pub spec fn uses_spares(outages: Outages) -> Bool {
  every zone, layout in outages.layouts {
    if outages.all_up.has_spares_for(zone) {
      layout.waiting.is_empty() and moves_loads_whole(layout, outages.all_up)
    }
  }
}

// With the packing's own loads.
pub fn lose_each_zone(packing: Packing, cluster: Cluster) -> Outages {
  proved require keep_solitary_apart(packing.machines)
  claim result.packing == packing and result.cluster == cluster and uses_spares(result)
  claim result.all_up == lay_out(packing, cluster)
  claim if cluster.size >= packing.machines.size { result.all_up.waiting.is_empty() }
  claim every zone in 0..cluster.zones {
    if cluster.survivors(zone) >= packing.machines.size {
      result.layouts[zone].waiting.is_empty()
        and moves_loads_whole(result.layouts[zone], result.all_up)
    }
  }

  claim if every zone in 0..cluster.zones { cluster.survivors(zone) >= packing.machines.size } {
    result.all_fit()
  }

  outages_from(lay_out(packing, cluster), packing, [])
}

// Whether each of the layouts has a place for every copy, after the loss of some zone.
pub spec fn are_restarts_of(restarts: [Layout], all_up: Layout, packing: Packing) -> Bool {
  every restart in restarts {
    restart.waiting.is_empty()
      and restart.lost is some(zone)
      and is_loss_of(restart, all_up, packing, zone)
  }
}

// Where a zone's loss would leave copies out, it uses that zone's layout in `restarts`, if any.
pub fn outages_from(all_up: Layout, packing: Packing, restarts: [Layout]) -> Outages {
  proved require all_up.lost is none and is_layout_of(all_up, packing)
  proved require are_restarts_of(restarts, all_up, packing)
  claim result.packing == packing and result.all_up == all_up and uses_spares(result)
  claim every zone, layout in result.layouts {
    if restarts.any(it => it.lost == zone) { layout.waiting.is_empty() }
  }

  var layouts = List<Layout>()
  for zone in 0..all_up.cluster.zones {
    plain = lose_zone(all_up, packing, zone)
    if not plain.waiting.is_empty()
        and restarts.first_where(it => it.lost == zone) is some(better) {
      layouts.push(better)
    } else {
      layouts.push(plain)
    }
  }

  Outages { packing, cluster: all_up.cluster, all_up, layouts }
}

// Whether each machine has just the copies that it has during an update, less the extra ones.
pub spec fn is_without_extras(between: Layout, during: Layout) -> Bool {
  between.cluster == during.cluster
    and between.lost == during.lost
    and every position in 0..during.cluster.size {
      (now, then) = (between.machines[position], during.machines[position])
      now.room == then.room and now.replicas == then.replicas.filter(it => not it.is_extra)
    }
}

// The same outages between updates, with every other copy left where it is. `own_packing` is a
// packing of those copies, and gives the bound for them.
pub fn Outages.without_extras(self, own_packing: Packing) -> Outages {
  proved require own_packing.room == @packing.room
  proved require is_permutation(
    replicas_on(own_packing.machines),
    replicas_on(@packing.machines).filter(it => not it.is_extra),
  )

  // A copy that was left out might fit where an extra one was.
  proved require @all_up.waiting.is_empty() and (@cluster.zones == 1 or @all_fit())

  claim result.packing == own_packing and result.cluster == @cluster
  claim is_without_extras(result.all_up, @all_up)
  claim every zone in 0..@cluster.zones { is_without_extras(result.layouts[zone], @layouts[zone]) }
  claim result.all_up.waiting.is_empty() and (@cluster.zones == 1 or result.all_fit())

  all_up = @all_up.without_extras()
  var layouts = List<Layout>()
  for zone, during in @layouts {
    between = during.without_extras()
    prove is_layout_of(between, own_packing)
    prove stays_put(between, all_up)
    layouts.push(between)
  }

  Outages { packing: own_packing, cluster: @cluster, all_up, layouts }
}

fn Layout.without_extras(self) -> Layout {
  proved require @waiting.is_empty() or (@cluster.zones == 1 and @lost == 0)
  claim is_without_extras(result, self)
  claim result.waiting == @waiting.filter(it => not it.is_extra)
  claim replicas_on(result.machines) == replicas_on(@machines).filter(it => not it.is_extra)

  var machines = List<Machine>()
  for done, machine in @machines {
    invariant replicas_on(machines) == replicas_on(@machines[..done]).filter(it => not it.is_extra)

    machines.push(machine.without_extras())
  }

  Layout { ..self, machines, waiting: @waiting.filter(it => not it.is_extra) }
}

// Loads that move whole during an update still do without their extra copies.
pub proof fn loads_still_move_whole(
  after: Layout,
  before: Layout,
  own_after: Layout,
  own_before: Layout,
) {
  require is_without_extras(own_after, after) and is_without_extras(own_before, before)
  claim if moves_loads_whole(after, before) { moves_loads_whole(own_after, own_before) }
}

// With that zone lost, or with none.
pub fn Outages.layout_with(self, lost: Size?) -> read Layout {
  require if lost is some(zone) { zone < @cluster.zones }
  claim result.lost == lost and result.cluster == @cluster

  if lost is some(zone) { @layouts[zone] } else { @all_up }
}

pub fn Outages.all_fit(self) -> Bool {
  // Whichever zone is lost, every copy is on a machine.
  claim if result {
    every layout in @layouts {
      is_permutation(replicas_on(layout.machines), replicas_on(@packing.machines))
    }
  }

  @layouts.all(layout => layout.waiting.is_empty())
}

// A layout that has room for every copy has no fewer machines running than the packing's bound.
pub proof fn fits_only_above_the_bound(layout: Layout, packing: Packing) {
  require is_layout_of(layout, packing) and layout.waiting.is_empty()
  claim layout.cluster.survivors(layout.lost) >= packing.at_least

  running = running_among(layout, layout.machines.size)
  prove every machine in running { machine.room == packing.room }
}

// Nor has it fewer than there are copies of a service that's one to a machine.
pub proof fn fits_only_one_to_a_machine(layout: Layout, packing: Packing, service: Int) {
  require is_layout_of(layout, packing) and layout.waiting.is_empty()
  claim layout.cluster.survivors(layout.lost)
    >= solitary_copies_in(replicas_on(packing.machines), service)

  solitary_copies_take_a_machine_each(running_among(layout, layout.machines.size), service)
}

proof fn solitary_copies_take_a_machine_each(machines: [Machine], service: Int) {
  require keep_solitary_apart(machines)
  claim solitary_copies_in(replicas_on(machines), service) <= machines.size

  if machines.size > 0 {
    (earlier, last) = (machines[..machines.size - 1], machines[machines.size - 1])
    solitary_copies_take_a_machine_each(earlier, service)
  }
}

// The machines before position `end` that aren't in the lost zone.
spec fn running_among(layout: Layout, end: Size) -> List<Machine> {
  require end <= layout.machines.size
  claim result.size == Cluster { ..layout.cluster, size: end }.survivors(layout.lost)
  claim replicas_on(result) == replicas_on(layout.machines[..end])
  claim every machine in result { layout.machines.has(machine) }

  if end == 0 { return [] }
  earlier = running_among(layout, end - 1)
  if layout.cluster.zone_of(end - 1) == layout.lost {
    earlier
  } else {
    earlier + [layout.machines[end - 1]]
  }
}
