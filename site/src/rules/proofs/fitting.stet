// The lemmas about how few machines a layout can run on.
part of fitting

// No layout that has a place for every copy runs on fewer than `machines_needed`.
pub proof fn no_layout_needs_fewer(layout: Layout, packing: Packing) {
  require is_layout_of(layout, packing) and layout.waiting.is_empty()
  claim layout.cluster.survivors(layout.lost) >= machines_needed(packing)

  fits_only_above_the_bound(layout, packing)
  prove every service in 0..max_services {
    layout.cluster.survivors(layout.lost)
      >= solitary_copies_in(replicas_on(packing.machines), service)
  } by {
    fits_only_one_to_a_machine(layout, packing, service)
  }
}

// A layout that has room for every copy has no fewer machines running than the packing's bound.
proof fn fits_only_above_the_bound(layout: Layout, packing: Packing) {
  require is_layout_of(layout, packing) and layout.waiting.is_empty()
  claim layout.cluster.survivors(layout.lost) >= packing.at_least

  running = running_among(layout, layout.machines.size)
  prove every machine in running { machine.room == packing.room }
}

// Nor has it fewer than there are copies of a service that's one to a machine.
proof fn fits_only_one_to_a_machine(layout: Layout, packing: Packing, service: Int) {
  require is_layout_of(layout, packing) and layout.waiting.is_empty()
  claim layout.cluster.survivors(layout.lost)
    >= solitary_copies_in(replicas_on(packing.machines), service)

  solitary_copies_take_a_machine_each(running_among(layout, layout.machines.size), service)
}

proof fn solitary_copies_take_a_machine_each(machines: [Machine], service: Int) {
  require keep_solitary_apart(machines)
  claim solitary_copies_in(replicas_on(machines), service) <= machines.size

  if machines.size > 0 {
    (earlier, last) = (machines[..machines.size - 1], machines[machines.size - 1])
    solitary_copies_take_a_machine_each(earlier, service)
  }
}

// The machines before position `end` that aren't in the lost zone.
spec fn running_among(layout: Layout, end: Size) -> List<Machine> {
  require end <= layout.machines.size
  claim result.size == Cluster { ..layout.cluster, size: end }.survivors(layout.lost)
  claim replicas_on(result) == replicas_on(layout.machines[..end])
  claim every machine in result { layout.machines.has(machine) }

  if end == 0 { return [] }
  earlier = running_among(layout, end - 1)
  if layout.cluster.zone_of(end - 1) == layout.lost {
    earlier
  } else {
    earlier + [layout.machines[end - 1]]
  }
}
