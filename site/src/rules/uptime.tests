import ./cluster { Cluster }
import ./layout { lay_out }
import ./packing
import ./resources { Resources }

fn replica(service: Size, is_extra: Bool = false) -> Replica {
  Replica { service, need: Resources { cpu: 1, memory: 1 }, is_extra }
}

// Two copies go on each machine, in order.
fn laid_out(all: [Replica], size: Size) -> Layout {
  lay_out(packing.pack_in_order(all, Resources { cpu: 2, memory: 2 }), Cluster { zones: 2, size })
}

test "only a service's own copies outside the zone stay up, and not one that had no machine" {
  all = [replica(0), replica(0), replica(0), replica(1, is_extra: true), replica(1), replica(0)]
  expect count_staying(laid_out(all, 3), 0)[..2] == [1, 0]
  expect count_staying(laid_out(all, 3), 1)[..2] == [3, 1]
  expect count_staying(laid_out(all, 2), 1)[..2] == [2, 0]
}
