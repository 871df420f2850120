// Looks for a packing on few machines. Nothing here is proved, and nothing needs to be: it only
// proposes a machine for each copy and some weighings. rules/packing.stet does the placing, and
// rules/bound.stet checks the weighings.
import ../rules/bound { Weighing }
import ../rules/resources { Need, Resources }
import ../rules/workload { Replica }
import ./mixes { Backlog, Mix }
import ./relaxation

// `homes` has a machine's number for each copy. Each weighing is meant to show that no packing
// could use many fewer machines, and the strongest is first.
pub data Proposal { homes: List<Int>, weighings: List<Weighing> }

// Each of the copies has to fit in `room` by itself.
pub fn propose(replicas: [Replica], room: Resources) -> Proposal {
  if replicas.is_empty() { return Proposal { homes: [], weighings: [] } }

  kinds = positions_by_need(replicas)
  backlog = backlog_of(kinds, room)
  var best = greedy(backlog), weighings: List<Weighing> = [backlog.plain_weighing()]
  if best.size > backlog.plain_bound() {
    rounded = relaxation.round_relaxation(backlog)
    best = shorter(best, rounded.mixes)
    if rounded.bound.machines > backlog.plain_bound() {
      weighings.insert(0, rounded.bound.weighing(backlog))
    }
  }

  Proposal { homes: deal(best, kinds.values(), replicas.size), weighings }
}

fn greedy(backlog: Backlog) -> List<Mix> {
  shorter(mixes.largest_first(backlog), mixes.share_evenly(backlog))
}

fn shorter(take first: List<Mix>, take second: List<Mix>) -> List<Mix> {
  if second.size < first.size { second } else { first }
}

fn positions_by_need(replicas: [Replica]) -> Map<Need, List<Size>> {
  var positions = Map<Need, List<Size>>()
  for position, replica in replicas { positions.get_or_insert(replica.need, []).push(position) }
  positions
}

fn backlog_of(kinds: Map<Need, List<Size>>, room: Resources) -> Backlog {
  Backlog { room, needs: kinds.keys(), counts: kinds.values().map(it => Int(it.size)) }
}

// Hands out the copies of each kind to the machines, as many to each as its mix says.
fn deal(mixes: [Mix], kinds: [List<Size>], total: Size) -> List<Int> {
  var homes = List.filled(total, 0)
  for kind, positions in kinds {
    var dealt = 0
    for machine, mix in mixes {
      for position in positions[dealt..dealt + mix[kind]] { homes[position] = machine }
      dealt += mix[kind]
    }
  }

  homes
}
