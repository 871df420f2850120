import ./fixtures { copies, cpu_on_each, outages_of }

// Each copy fills a machine, and is of a service of its own, numbered from 1.
fn packing_on(count: Size) -> Packing {
  room = Resources { cpu: 1, memory: 1 }
  all = List.filled_by(count, i => Replica { service: i + 1, need: room, is_extra: false })
  packing.pack_in_order(all, room)
}

// The service on each machine, or 0 for an empty one.
fn services_on(layout: Layout) -> List<Int> {
  layout.machines.map(machine => Int(machine.replicas.first()?.service else 0))
}

test "spare machines take over from a lost zone, and the other copies stay where they are" {
  outages = outages_of(packing_on(4), Cluster { zones: 3, size: 6 })
  expect services_on(outages.all_up) == [1, 2, 3, 4, 0, 0]
  expect services_on(outages.layouts[0]) == [0, 2, 3, 0, 1, 4]
  expect services_on(outages.layouts[1]) == [1, 0, 3, 4, 0, 2]
  expect outages.all_fit()
}

test "with too few machines, no healthy one gives up its load for a lost one's" {
  layout = outages_of(packing_on(4), Cluster { zones: 3, size: 5 }).layouts[1]
  expect services_on(layout) == [1, 0, 3, 4, 0]
  expect layout.waiting.map(it => it.service) == [2]
}

// Packs copies with these needs of processors, in order, on machines that have 10.
fn packing_of(needs: [Int]) -> Packing {
  all = needs.flat_map(cpu => copies(1, cpu, 1))
  packing.pack_in_order(all, Resources { cpu: 10, memory: 10 })
}

test "with no spare machine, a lost one's copies go in the gaps that they fit" {
  layout = outages_of(packing_of([2, 5, 3, 7, 8]), Cluster { zones: 3, size: 3 }).layouts[0]
  expect cpu_on_each(layout.machines) == [[], [7, 3], [8, 2]]
  expect layout.waiting.map(it => it.need.cpu) == [5]
}

test "a count that's below the packing's fills its gaps before any copy is left out" {
  layout = lay_out(packing_of([6, 7, 4, 4]), Cluster { zones: 2, size: 2 })
  expect cpu_on_each(layout.machines) == [[6, 4], [7]]
  expect layout.waiting.map(it => it.need.cpu) == [4]
}

test "gaps can save a loose packing from one zone's loss, which doesn't make it resilient" {
  outages = outages_of(packing_of([6, 5, 5, 4]), Cluster { zones: 3, size: 3 })
  expect outages.packing.machines.size == 3
  expect cpu_on_each(outages.layouts[2].machines) == [[6, 4], [5, 5], []]
  expect not outages.all_fit()
}

test "a cluster that survives only the loss of its smallest zone isn't resilient" {
  outages = outages_of(packing_on(4), Cluster { zones: 3, size: 5 })
  expect outages.layouts.map(layout => layout.waiting.size) == [1, 1, 0]
  expect not outages.all_fit()
}

test "one zone is never resilient, however many machines it has" {
  expect not outages_of(packing_on(1), Cluster { zones: 1, size: 100 }).all_fit()
}

// Three copies of a service that's one to a machine, the last of them extra, and two of another.
fn with_solitary() -> Packing {
  other = Replica { service: 1, need: Resources { cpu: 1, memory: 1 }, is_extra: false }
  solitary = Replica { ..other, service: 0, is_solitary: true }
  all = [Replica { ..solitary, is_extra: true }, solitary, solitary, other, other]
  packing.pack_in_order(all, Resources { cpu: 10, memory: 10 })
}

fn services_on_each(layout: Layout) -> List<List<Int>> {
  layout.machines.map(machine => machine.replicas.map(it => Int(it.service)))
}

test "copies go where they're proposed, with a service's own on its first spots" {
  layout = lay_out_at(with_solitary(), Cluster { zones: 2, size: 4 }, [[3, 2, 0], [1, 1]])
  expect services_on_each(layout) == [[0], [1, 1], [0], [0]]
  expect layout.machines[0].replicas[0].is_extra and layout.waiting.is_empty()
}

test "no proposal puts two solitary copies together, and one with no place is left out" {
  layout = lay_out_at(with_solitary(), Cluster { zones: 2, size: 2 }, [[0, 0, 7], [0]])
  expect services_on_each(layout) == [[0, 1, 1], [0]]
  expect layout.waiting.map(it => it.service) == [0]
}

test "a spare machine takes over a whole load, wherever in the cluster it is" {
  all_up = lay_out_at(with_solitary(), Cluster { zones: 3, size: 6 }, [[3, 4, 5], [3, 5]])
  outages = Arrangement { all_up }.lose_each_zone(with_solitary())
  expect services_on_each(outages.layouts[0]) == [[], [0, 1], [], [], [0], [1, 0]]
  expect outages.all_fit()
}

test "a solitary copy doesn't restart beside another, though there's room" {
  all_up = lay_out_at(with_solitary(), Cluster { zones: 3, size: 3 }, [[0, 1, 2], [0, 0]])
  layout = Arrangement { all_up }.lose_each_zone(with_solitary()).layouts[0]
  expect services_on_each(layout) == [[], [0, 1, 1], [0]]
  expect layout.waiting.map(it => it.service) == [0]
}

test "a proposed restart is used where the first gaps would leave a copy out, at any larger count" {
  tight = packing_of([4, 3, 3, 4, 6])
  all_up = lay_out_at(tight, Cluster { zones: 3, size: 3 }, [[0, 0, 0, 1, 2]])
  expect Arrangement { all_up }.lose_each_zone(tight).layouts[0].waiting.size == 1

  // The fourth machine is in the zone that's lost.
  size = each(3, 4)
  restart = restart_at(all_up, tight, 0, [[2, 1, 1]]).grown(tight.room, size)
  grown = Arrangement { all_up: all_up.grown(tight.room, size), restarts: [restart] }
  layout = grown.lose_each_zone(tight).layouts[0]
  expect cpu_on_each(layout.machines)[..3] == [[], [4, 3, 3], [6, 4]] and layout.waiting.is_empty()
}
