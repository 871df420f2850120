import ../rules/cluster { Zones }
import ../rules/fixtures { service }
import ../rules/gaps { Spots }
import ../rules/order { Ranking }
import ../rules/plan { pack_tightly }
import ../rules/resources { Resources }
import ../rules/workload { Service, replicas }
import ./placement { demand_of }

// Where the copies go on machines that have room for 10, and how many machines that takes.
fn shared_out(services: [Service], zones: Zones, surge: Int = 0) -> (Spots, Size) {
  packing = pack_tightly(replicas(services, surge), Resources { cpu: 10, memory: 100 })
  ranking = Ranking(services)
  (demand, loads) = demand_of(packing, ranking, zones)
  placement = share_out(demand, with_solitary_apart(demand.backlog, loads).mixes)
  (placement.homes(ranking), placement.size)
}

test "copies move to other zones only as far as they have to" {
  expect shared_out([service("", 6, 1, 1)], 3).0 == [[0, 0, 0, 0, 0, 0]]
  expect shared_out([service("", 6, 1, 1, must_stay_up: 3)], 3).0 == [[0, 1, 2, 0, 1, 0]]
  expect shared_out([service("", 6, 1, 1, must_stay_up: 4)], 3).0 == [[0, 1, 2, 0, 1, 2]]
}

test "an update's extra copies may be in a zone that has its share, and get the last spots" {
  expect shared_out([service("", 2, 1, 1, must_stay_up: 1)], 2, surge: 100).0 == [[0, 1, 0, 0]]
}

test "solitary copies get a machine each, and there's a spare for each load that can be lost" {
  (homes, size) =
    shared_out([service("", 4, 1, 1, is_one_to_a_machine: true), service("", 2, 9, 1)], 3)
  expect homes[0] == [0, 1, 2, 3] and size == 6
}
