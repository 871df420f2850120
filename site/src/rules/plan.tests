const size = Resources { cpu: 8000, memory: 32_000 }

pub fn service(name: Str, copies: Int, cpu: Int, memory: Int) -> Service {
  Service { id: 0, name, copies, need: Resources { cpu, memory } }
}

// The overhead leaves 7 cores and 30 GiB of `size`.
pub fn requiring(services: [Service]) -> Requirements {
  overhead = Overhead { fixed: Resources { cpu: 1000, memory: 2000 }, share: 0 }
  Requirements { services, overhead, surge: 25, zones: 3, has_even_zones: false }
}

pub fn plan_for(requirements: Requirements) -> Plan {
  :planned(plan) = recommend(requirements, size) else panic("a copy is too large")
  plan
}

test "the count covers the update's copies and the largest zone" {
  // Two fit on a machine, so 10 + 3 copies take 7, and 4 + 4 + 3 machines always leave 7.
  requirements = requiring([service("api", 10, 2500, 1000)])
  expect plan_for(requirements).packing.machines.size == 7
  expect plan_for(requirements).cluster.size == 11
  expect plan_for(Requirements { ..requirements, has_even_zones: true }).cluster.size == 12
  expect plan_for(Requirements { ..requirements, zones: 1 }).cluster.size == 7
}

test "a copy that only fits before the overhead is named" {
  (exact, wide, tall) =
    (service("exact", 1, 7000, 30_000), service("wide", 1, 7001, 1), service("tall", 1, 1, 30_001))
  expect recommend(requiring([wide, exact, tall]), size) == :too_large([wide, tall])
}

test "no services need no machines" { expect plan_for(requiring([])).cluster.size == 0 }

test "a service that's one to a machine needs a running machine for each copy of its update" {
  // 4 + 1 copies would share one machine. Zones of 3 + 3 + 2 always leave 5.
  requirements = requiring([Service { ..service("etcd", 4, 100, 100), is_one_to_a_machine: true }])
  expect (plan_for(requirements).for_room.size, plan_for(requirements).cluster.size) == (2, 8)
  expect plan_for(Requirements { ..requirements, has_even_zones: true }).cluster.size == 9
  expect plan_for(Requirements { ..requirements, zones: 1 }).cluster.size == 5
}
