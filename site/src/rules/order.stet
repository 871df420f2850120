// Keeps the order of the rows, and the services' names, out of every count.
//
// Packing copies and filling gaps both break ties by what comes first, so neither may be given
// anything in the rows' order. This file has every order that they use in its place:
//
// 1. A Ranking orders the services by all that a count can depend on.
// 2. `recommend` sorts the copies by rank before it packs them. The search can't tell apart copies
//    that need the same, so this decides which service's go on which machine.
// 3. `group_by_need` orders the kinds that the search packs. It doesn't rely on that sort, since
//    the own copies are packed again later, in the order of the update's machines.
// 4. The search that keeps copies apart knows a service only by its rank. `demand_of` translates
//    from rows on the way in, and a Placement's `homes` and `refuges` translate back.
// 5. `queue_for_gaps` orders the copies that have lost their machine. Its ties follow the machines
//    that they came from, which the steps above have loaded.
import ./resources { Need }
import ./workload { Replica, Service }

// A service's row is its position in the list that was entered, and its rank is its position in
// `services`.
pub type Ranking { pub readonly services: List<Service>, rows: List<Size>, ranks: List<Size> }

// Services that tie are alike in all but their names, so it doesn't matter which comes first.
pub fn Ranking.new(entered: [Service]) -> Ranking {
  rows = List.filled_by(entered.size, row => Size(row)).sorted_by(row => {
    it = entered[row]
    (
      -it.need.cpu,
      -it.need.memory,
      -it.copies,
      -it.must_stay_up,
      not it.is_one_to_a_machine,
      not it.surges,
    )
  })

  var ranks = List.filled(entered.size, Size(0))
  for rank, row in rows { ranks[row] = rank }
  Ranking { services: rows.map(row => entered[row]), rows, ranks }
}

pub fn Ranking.rank_of(self, row: Size) -> Size { @ranks[row] }

pub fn Ranking.row_of(self, rank: Size) -> Size { @rows[rank] }

// This runs for every size at each key, so it sorts in place, and makes no call for a rank.
pub fn Ranking.sort(self, edit replicas: List<Replica>) {
  claim is_permutation(replicas, old replicas)

  ranks = @ranks
  replicas.sort_by(it => ranks[it.service])
}

// The positions of the copies that have each need, from the largest need down.
pub fn group_by_need(replicas: [Replica]) -> Map<Need, List<Size>> {
  var positions = Map<Need, List<Size>>()
  for position, replica in replicas { positions.get_or_insert(replica.need, []).push(position) }
  kinds = positions.map((need, found) => (need, copy found))
  Map.of(kinds.sorted_by(it => (-it.0.cpu, -it.0.memory)), it => it)
}

// The copies that need the most processors come first. Solitary ones with the same need go a
// service at a time, in the order that the services come up here, and not that of their rows.
pub fn queue_for_gaps(replicas: [Replica]) -> List<Replica> {
  claim is_permutation(result, replicas)

  var turns = Map<Size, Int>()
  for replica in replicas {
    if replica.is_solitary and not turns.has(replica.service) {
      turns[replica.service] = turns.size
    }
  }

  replicas.sorted_by(it => (-it.need.cpu, -it.need.memory, turns.get(it.service) else turns.size))
}
