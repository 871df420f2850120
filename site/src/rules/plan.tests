import ./fixtures { plan_for, planned_size, requiring, service }

test "the count covers the update's copies and the largest zone" {
  // Two fit on a machine, so 10 + 3 copies take 7, and 4 + 4 + 3 machines always leave 7.
  requirements = requiring([service("api", 10, 2500, 1000)])
  expect plan_for(requirements).packing.machines.size == 7
  expect plan_for(requirements).cluster.size == 11
  expect plan_for(Requirements { ..requirements, has_even_zones: true }).cluster.size == 12
  expect plan_for(Requirements { ..requirements, zones: 1 }).cluster.size == 7
}

test "a copy that only fits before the overhead is named" {
  (exact, wide, tall) =
    (service("exact", 1, 7000, 30_000), service("wide", 1, 7001, 1), service("tall", 1, 1, 30_001))
  expect recommend(requiring([wide, exact, tall]), planned_size) == :too_large([wide, tall])
}

test "no services need no machines" { expect plan_for(requiring([])).cluster.size == 0 }

test "a service that's one to a machine needs a running machine for each copy of its update" {
  // 4 + 1 copies would share one machine. Zones of 3 + 3 + 2 always leave 5.
  requirements = requiring([service("etcd", 4, 100, 100, is_one_to_a_machine: true)])
  expect (plan_for(requirements).for_room.size, plan_for(requirements).cluster.size) == (2, 8)
  expect plan_for(Requirements { ..requirements, has_even_zones: true }).cluster.size == 9
  expect plan_for(Requirements { ..requirements, zones: 1 }).cluster.size == 5
}
