import ../rules/fixtures { service }
import ../rules/cluster { Zones }
import ../rules/plan { pack_tightly }
import ../rules/resources { Resources }
import ../rules/workload { Service, replicas }
import ./placement { demand_of }

// On machines that have room for 10.
fn shared_out(services: [Service], zones: Zones, surge: Int = 0) -> Placement {
  packing = pack_tightly(replicas(services, surge), Resources { cpu: 10, memory: 100 })
  (demand, loads) = demand_of(packing, services, zones)
  share_out(demand, with_solitary_apart(demand.backlog, loads).mixes)
}

test "copies move to other zones only as far as they have to" {
  expect shared_out([service("", 6, 1, 1)], 3).homes() == [[0, 0, 0, 0, 0, 0]]
  expect shared_out([service("", 6, 1, 1, must_stay_up: 3)], 3).homes() == [[0, 1, 2, 0, 1, 0]]
  expect shared_out([service("", 6, 1, 1, must_stay_up: 4)], 3).homes() == [[0, 1, 2, 0, 1, 2]]
}

test "an update's extra copies may be in a zone that has its share, and get the last spots" {
  expect shared_out([service("", 2, 1, 1, must_stay_up: 1)], 2, surge: 100).homes()
    == [[0, 1, 0, 0]]
}

test "solitary copies get a machine each, and there's a spare for each load that can be lost" {
  placement = shared_out([service("", 4, 1, 1, is_one_to_a_machine: true), service("", 2, 9, 1)], 3)
  expect placement.homes()[0] == [0, 1, 2, 3] and placement.size == 6
}
