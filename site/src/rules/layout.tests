import ./resources { Resources }

// Each copy fills a machine, and is of a service of its own, numbered from 1.
fn packing_on(count: Size) -> Packing {
  room = Resources { cpu: 1, memory: 1 }
  all = List.filled_by(count, i => Replica { service: i + 1, need: room, is_extra: false })
  packing.pack_in_order(all, room)
}

// The service on each machine, or 0 for an empty one.
fn services_on(layout: Layout) -> List<Int> {
  layout.machines.map(machine => Int(machine.replicas.first()?.service else 0))
}

test "spare machines take over from a lost zone, and the other copies stay where they are" {
  (four, cluster) = (packing_on(4), Cluster { zones: 3, size: 6 })
  expect services_on(lay_out(four, cluster, none)) == [1, 2, 3, 4, 0, 0]
  expect services_on(lay_out(four, cluster, 0)) == [0, 2, 3, 0, 4, 1]
  expect services_on(lay_out(four, cluster, 1)) == [1, 0, 3, 4, 0, 2]
  expect lose_each_zone(four, cluster).is_resilient()
}

test "a cluster that survives only the loss of its smallest zone isn't resilient" {
  outages = lose_each_zone(packing_on(4), Cluster { zones: 3, size: 5 })
  expect outages.layouts.map(layout => layout.waiting.size) == [1, 1, 0]
  expect not outages.is_resilient()
}

test "one zone is never resilient, however many machines it has" {
  expect not lose_each_zone(packing_on(1), Cluster { zones: 1, size: 100 }).is_resilient()
}
