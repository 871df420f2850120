// Looks for a packing on few machines. Nothing here is proved, and nothing needs to be: it only
// proposes a machine for each copy and some weighings. rules/packing.stet does the placing, and
// rules/bound.stet checks the weighings.
import ../rules/bound { Weighing }
import ../rules/order { group_by_need }
import ../rules/resources { Need, Resources }
import ../rules/workload { Replica }
import ./mixes { Backlog, Mix }
import ./relaxation { Bound, Rounded }

// `homes` has a machine's number for each copy. Each weighing is meant to show that no packing
// could use many fewer machines, and the strongest is first.
pub data Proposal { homes: List<Int>, weighings: List<Weighing> }

// Each of the copies has to fit in `room` by itself. This packs for room alone, so it may put
// solitary copies together.
pub fn propose(replicas: [Replica], room: Resources) -> Proposal {
  if replicas.is_empty() { return Proposal { homes: [], weighings: [] } }

  kinds = group_by_need(replicas)
  backlog = backlog_of(kinds, room)
  best = tightest(backlog)
  var weighings: List<Weighing> = [backlog.plain_weighing()]
  if best.bound.machines > backlog.plain_bound() {
    weighings.insert(0, best.bound.weighing(backlog))
  }

  Proposal { homes: deal(best.mixes, kinds.values(), replicas.size), weighings }
}

// The relaxation is only solved, and only gives a bound, if the greedy rules miss the plain one.
pub fn tightest(backlog: Backlog) -> Rounded {
  quick = greedy(backlog)
  if quick.size <= backlog.plain_bound() { return Rounded { mixes: quick, bound: Bound {} } }
  rounded = relaxation.round_relaxation(backlog)
  Rounded { mixes: shorter(quick, rounded.mixes), bound: rounded.bound }
}

pub fn greedy(backlog: Backlog) -> List<Mix> {
  shorter(mixes.largest_first(backlog), mixes.share_evenly(backlog))
}

pub fn shorter(take first: List<Mix>, take second: List<Mix>) -> List<Mix> {
  if second.size < first.size { second } else { first }
}

fn backlog_of(kinds: Map<Need, List<Size>>, room: Resources) -> Backlog {
  counts = kinds.values().map(it => Int(it.size))
  Backlog { room, needs: kinds.keys(), counts, are_solitary: List.filled(kinds.size, false) }
}

// Hands out the copies of each kind to the machines, as many to each as its mix says.
fn deal(mixes: [Mix], kinds: [List<Size>], total: Size) -> List<Int> {
  var homes = List.filled(total, 0)
  for kind, positions in kinds {
    var dealt = 0
    for machine, mix in mixes {
      for position in positions[dealt..dealt + mix[kind]] { homes[position] = machine }
      dealt += mix[kind]
    }
  }

  homes
}
