// Looks for a packing on few machines. Nothing here is proved, and nothing needs to be: it only
// proposes a machine for each copy, and rules/packing.stet does the placing.
import ../rules/resources { Need, Resources }
import ../rules/workload { Replica }
import ./mixes { Backlog, Mix }
import ./relaxation

// `homes` has a machine's number for each copy. No packing has fewer than `at_least` machines.
pub data Proposal { homes: List<Int>, at_least: Int }

// Each of the copies has to fit in `room` by itself.
pub fn propose(replicas: [Replica], room: Resources) -> Proposal {
  if replicas.is_empty() { return Proposal { homes: [], at_least: 0 } }

  kinds = positions_by_need(replicas)
  backlog = backlog_of(kinds, room)
  var best = greedy(backlog), at_least = backlog.plain_bound()
  if best.size > at_least {
    rounded = relaxation.round_relaxation(backlog)
    best = shorter(best, rounded.mixes)
    at_least = max(at_least, rounded.at_least)
  }

  Proposal { homes: deal(best, kinds.values(), replicas.size), at_least }
}

fn greedy(backlog: Backlog) -> List<Mix> {
  shorter(mixes.largest_first(backlog), mixes.share_evenly(backlog))
}

fn shorter(take first: List<Mix>, take second: List<Mix>) -> List<Mix> {
  if second.size < first.size { second } else { first }
}

fn positions_by_need(replicas: [Replica]) -> Map<Need, List<Size>> {
  var positions = Map<Need, List<Size>>()
  for position, replica in replicas { positions.get_or_insert(replica.need, []).push(position) }
  positions
}

fn backlog_of(kinds: Map<Need, List<Size>>, room: Resources) -> Backlog {
  Backlog { room, needs: kinds.keys(), counts: kinds.values().map(it => Int(it.size)) }
}

// Hands out the copies of each kind to the machines, as many to each as its mix says.
fn deal(mixes: [Mix], kinds: [List<Size>], total: Size) -> List<Int> {
  var homes = List.filled(total, 0)
  for kind, positions in kinds {
    var dealt = 0
    for machine, mix in mixes {
      for position in positions[dealt..dealt + mix[kind]] { homes[position] = machine }
      dealt += mix[kind]
    }
  }

  homes
}
