// Shows that some copies need at least so many machines, however they're packed.
//
// The argument is a weighing. Give each copy a weight, and show that no machine could carry more
// than some limit. Then the machines are at least the total weight divided by that limit. A search
// may propose any weights and limit, since they're checked here in whole numbers.
import ./machine { Machine, replicas_on }
import ./resources { Need, Resource, Resources }
import ./workload { Replica }

part proofs/bound

pub const max_weight = 100_000_000_000

// The loads that one check may try, so that the page keeps up with typing.
const step_budget = 6000

pub type Weight = Int where 0 <= it <= max_weight

// A copy whose need isn't listed weighs nothing. The check is quickest if the needs that weigh most
// for their size come first.
pub data Weighing { weights: Map<Need, Weight>, limit: Int } where limit > 0

// There are `count` copies with this need.
data Kind { need: Need, weight: Weight, count: Size }

// A weight for each thousandth of a core and of a GiB.
data Rate { cpu: Weight, memory: Weight }

// Whether every way to put all the copies on machines with this room takes `fewest` or more.
pub spec fn need_at_least(replicas: [Replica], room: Resources, fewest: Int) -> Bool {
  opaque

  every machines: List<Machine> {
    if (every machine in machines { machine.room == room })
        and is_permutation(replicas_on(machines), replicas) {
      machines.size >= fewest
    }
  }
}

// The bound from the first of the weighings that shows one, or else 0.
pub fn first_bound_shown(replicas: [Replica], room: Resources, weighings: [Weighing]) -> Int {
  claim need_at_least(replicas, room, result)

  for weighing in weighings {
    shown = machines_shown(replicas, room, weighing)
    if shown > 0 { return shown }
  }

  0
}

// A weighing that's wrong, or that takes too long to check, shows nothing, and gives 0.
fn machines_shown(replicas: [Replica], room: Resources, weighing: Weighing) -> Int {
  claim need_at_least(replicas, room, result)

  kinds = weighing.weights.map((need, weight) => {
    Kind { need, weight, count: replicas.count(it => it.need == need) }
  })

  var steps_left = step_budget
  if not check_limit(kinds, room, weighing.limit, rates_for(kinds, room), edit steps_left) {
    return 0
  }

  proof limit_bounds_machines(replicas, room, kinds, weighing.limit)
  kinds.sum(kind => kind.weight * kind.count).ceil_div(weighing.limit)
}

// Tries each count of the first kind in the gap, unless an estimate already settles it.
fn check_limit(
  kinds: [Kind],
  gap: Resources,
  limit: Int,
  rates: [Rate],
  edit steps_left: Int,
) -> Bool {
  claim if result { is_limit(kinds, gap, limit) }

  first = kinds.first() else return limit >= 0
  for rate in rates {
    if estimate(kinds, gap, rate) <= limit {
      proof estimate_is_limit(kinds, gap, rate, limit)
      return true
    }
  }

  for count in 0..first.most_in(gap) + 1 {
    // With each count that's been tried, the other kinds stay within what's left of the limit.
    invariant every tried in 0..count {
      is_limit(kinds[1..], gap_after(gap, first.need, tried), limit - tried * first.weight)
    }

    steps_left -= 1
    if steps_left < 0 { return false }
    rest = gap_after(gap, first.need, count)
    if not check_limit(kinds[1..], rest, limit - count * first.weight, rates, edit steps_left) {
      return false
    }
  }

  proof counts_cover_every_load(kinds, gap, limit)
  true
}

fn Kind.most_in(self, gap: Resources) -> Size {
  min(@count, min(gap.cpu / @need.cpu, gap.memory / @need.memory))
}

fn gap_after(gap: Resources, need: Need, count: Size) -> Resources {
  require count * need.cpu <= gap.cpu and count * need.memory <= gap.memory

  Resources { cpu: gap.cpu - count * need.cpu, memory: gap.memory - count * need.memory }
}

// No load in the gap weighs more than this, whatever the rate is. It weighs the whole gap at that
// rate, and adds what the copies could weigh beyond it.
fn estimate(kinds: [Kind], gap: Resources, rate: Rate) -> Int {
  claim result == rate.of(gap) + kinds.sum(kind => most_beyond(kind, gap, rate))

  rate.of(gap) + kinds.sum(kind => {
    beyond = kind.weight - rate.of(kind.need)
    if beyond > 0 { beyond * kind.most_in(gap) } else { 0 }
  })
}

fn Rate.of(self, amounts: Resources) -> Int { @cpu * amounts.cpu + @memory * amounts.memory }

// The rates that give close estimates. Each puts one kind's weight down to its processors, to its
// memory, or to its shares of both.
fn rates_for(kinds: [Kind], room: Resources) -> List<Rate> {
  var rates: List<Rate> = [Rate { cpu: 0, memory: 0 }]
  for kind in kinds {
    (weight, need) = (kind.weight, kind.need)
    shares = max(need.cpu * room.memory + need.memory * room.cpu, 1)
    rates.push(Rate { cpu: weight * room.memory / shares, memory: weight * room.cpu / shares })
    rates.push(Rate { cpu: weight.ceil_div(need.cpu), memory: 0 })
    rates.push(Rate { cpu: 0, memory: weight.ceil_div(need.memory) })
  }

  rates
}
