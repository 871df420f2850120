// What becomes of a layout when one of its zones is lost.
part of layout

// Whether every copy that was outside the lost zone is still on the same machine.
pub spec fn stays_put(after: Layout, before: Layout) -> Bool {
  after.machines.size == before.machines.size and every position in 0..after.machines.size {
    after.cluster.zone_of(position) == after.lost
      or has_kept(after.machines[position], before.machines[position])
  }
}

// Whether each running machine is as it was, or else was spare and has a lost one's whole load.
pub spec fn moves_loads_whole(after: Layout, before: Layout) -> Bool {
  after.machines.size == before.machines.size and every position in 0..after.machines.size {
    now = after.machines[position]
    now.replicas.is_empty()
      or now == before.machines[position]
      or (before.machines[position].replicas.is_empty() and is_lost_load(now, before, after.lost))
  }
}

spec fn is_lost_load(load: Machine, before: Layout, lost: Size?) -> Bool {
  any position in 0..before.machines.size {
    before.cluster.zone_of(position) == lost and before.machines[position] == load
  }
}

// How many of the machines aren't spare.
pub fn count_loaded(machines: [Machine]) -> Size {
  machines.count(it => not it.replicas.is_empty())
}

// Whether every copy has a machine, and the other zones have a spare for each of this one's loads.
pub fn Layout.has_spares_for(self, zone: Size) -> Bool {
  @waiting.is_empty() and count_loaded(@machines) <= @cluster.survivors(zone)
}

// Whether the machines before position `end` are unchanged, except that the zone's are empty.
spec fn are_as_before(machines: [Machine], before: Layout, zone: Size, end: Size) -> Bool {
  end <= machines.size and end <= before.machines.size and every position in 0..end {
    if before.cluster.zone_of(position) == zone {
      machines[position].replicas.is_empty()
    } else {
      machines[position] == before.machines[position]
    }
  }
}

// The instant that a zone is lost. `displaced` has the loads that were in it.
data Loss { machines: List<Machine>, displaced: List<Machine> }

fn take_down(all_up: Layout, packing: Packing, zone: Size) -> Loss {
  proved require is_layout_of(all_up, packing)
  claim is_permutation(
    replicas_on(result.machines) + replicas_on(result.displaced),
    replicas_on(all_up.machines),
  )
  claim result.machines.size == all_up.machines.size
  claim are_as_before(result.machines, all_up, zone, all_up.machines.size)
  claim every machine in result.machines { machine.room == packing.room }
  claim every load in result.displaced { is_lost_load(load, all_up, zone) }
  claim count_loaded(result.machines) + result.displaced.size == count_loaded(all_up.machines)

  var machines = List<Machine>(), displaced = List<Machine>()
  for position, machine in all_up.machines {
    invariant is_permutation(
      replicas_on(machines) + replicas_on(displaced),
      replicas_on(all_up.machines[..position]),
    )
    invariant machines.size == position and are_as_before(machines, all_up, zone, position)
    invariant every other in machines { other.room == packing.room }
    invariant every load in displaced { is_lost_load(load, all_up, zone) }
    invariant count_loaded(machines) + displaced.size == count_loaded(all_up.machines[..position])

    if all_up.cluster.zone_of(position) == zone and not machine.replicas.is_empty() {
      displaced.push(machine)
      machines.push(Machine(packing.room))
    } else {
      machines.push(machine)
    }
  }

  Loss { machines, displaced }
}

// Whether `after` is what comes of losing the zone, with every other copy left where it was.
pub spec fn is_loss_of(after: Layout, all_up: Layout, packing: Packing, zone: Size) -> Bool {
  after.cluster == all_up.cluster
    and after.lost == zone
    and is_layout_of(after, packing)
    and stays_put(after, all_up)
}

// The machines are all alike, so each spare one can take over the whole load of one that's lost.
// If there are too few of them, the other lost copies go wherever there's a gap.
fn lose_zone(all_up: Layout, packing: Packing, zone: Size) -> Layout {
  proved require is_layout_of(all_up, packing)
  claim is_loss_of(result, all_up, packing, zone)
  claim if all_up.has_spares_for(zone) {
    result.waiting.is_empty() and moves_loads_whole(result, all_up)
  }

  cluster = all_up.cluster
  Loss { machines: remaining, displaced } = take_down(all_up, packing, zone)

  // The first loads move first, since a packing's last machines tend to be its lightest.
  var machines = List<Machine>(), moved: Size = 0
  for position, machine in remaining {
    invariant moved == min(
      displaced.size,
      Cluster { ..cluster, size: position }.survivors(zone) - count_loaded(remaining[..position]),
    )
    invariant is_permutation(
      replicas_on(machines),
      replicas_on(remaining[..position]) + replicas_on(displaced[..moved]),
    )
    invariant machines.size == position and every earlier in 0..position {
      machines[earlier] == remaining[earlier]
        or (cluster.zone_of(earlier) != zone
          and remaining[earlier].replicas.is_empty()
          and is_lost_load(machines[earlier], all_up, zone))
    }

    if cluster.zone_of(position) != zone
        and machine.replicas.is_empty()
        and moved < displaced.size {
      machines.push(displaced[moved])
      moved += 1
    } else {
      machines.push(machine)
    }
  }

  homeless = displaced[moved..].flat_map(it => it.replicas) + all_up.waiting
  waiting = fill_gaps(edit machines, cluster, zone, homeless)
  Layout { cluster, lost: zone, machines, waiting }
}

// The lost copies restart on the machines that are proposed for them, or else in any gap.
pub fn restart_at(all_up: Layout, packing: Packing, zone: Size, spots: Spots) -> Layout {
  proved require is_layout_of(all_up, packing)
  claim is_loss_of(result, all_up, packing, zone)

  loss = take_down(all_up, packing, zone)
  var machines = loss.machines
  lost_copies = loss.displaced.flat_map(it => it.replicas)
  homeless = fill_spots(edit machines, all_up.cluster, zone, lost_copies, spots)
  waiting = fill_gaps(edit machines, all_up.cluster, zone, homeless + all_up.waiting)
  Layout { cluster: all_up.cluster, lost: zone, machines, waiting }
}
