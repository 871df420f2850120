// The lemmas about copies that are left out.
part of layout

// Whether none of the machine's copies is extra, after its first `settled`.
spec fn has_no_extras_after(machine: Machine, settled: Size) -> Bool {
  settled <= machine.replicas.size
    and every replica in machine.replicas[settled..] { not replica.is_extra }
}

// A copy that had no place on a machine lost none to the extra copies that came later.
proof fn lost_no_place_to_extras(now: Machine, before: Machine, replica: Replica, settled: Size) {
  require has_kept(now, before) and is_closed_to(before, replica)
  require has_no_extras_after(before, settled)
  claim is_closed_to(now, replica) and not could_replace_extras(replica, now, settled)

  added = now.replicas[before.replicas.size..]
  prove now.replicas == before.replicas + added
  prove now.replicas[settled..] == before.replicas[settled..] + added
  prove now.replicas[..settled] + now.replicas[settled..].filter(it => not it.is_extra)
    == before.replicas + added.filter(it => not it.is_extra)
}

// Losing a zone finds no place for a copy that had none with every zone up.
pub proof fn a_loss_makes_no_room(after: Layout, all_up: Layout, packing: Packing, zone: Size) {
  require all_up.lost is none and is_layout_of(all_up, packing)
  require is_loss_of(after, all_up, packing, zone)
  claim if after.waiting.is_empty() { all_up.waiting.is_empty() }

  if not all_up.waiting.is_empty() {
    replica = all_up.waiting[0]
    no_more_are_placed(after, all_up, replica, after.machines.size)
    (placed, placed_before) = (replicas_on(after.machines), replicas_on(all_up.machines))
    prove is_permutation(placed + after.waiting, placed_before + all_up.waiting)
  }
}

proof fn no_more_are_placed(after: Layout, all_up: Layout, replica: Replica, end: Size) {
  require stays_put(after, all_up) and end <= after.machines.size
  require every machine in all_up.machines { is_closed_to(machine, replica) }
  claim replicas_on(after.machines[..end]).count(it => it == replica)
    <= replicas_on(all_up.machines[..end]).count(it => it == replica)

  if end > 0 {
    no_more_are_placed(after, all_up, replica, end - 1)
    if after.cluster.zone_of(end - 1) != after.lost {
      gains_no_such_copy(after.machines[end - 1], all_up.machines[end - 1], replica)
    }
  }
}

proof fn gains_no_such_copy(now: Machine, before: Machine, replica: Replica) {
  require has_kept(now, before) and is_closed_to(before, replica)
  require solitary_copies_in(now.replicas, replica.service) <= 1
  claim now.replicas.count(it => it == replica) == before.replicas.count(it => it == replica)

  added = now.replicas[before.replicas.size..]
  prove now.replicas == before.replicas + added
  prove every other in added {
    other.need.cpu <= added.sum(it => it.need.cpu)
      and other.need.memory <= added.sum(it => it.need.memory)
  }
}
