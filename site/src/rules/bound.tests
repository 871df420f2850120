import ./fixtures { copies }

const room = Resources { cpu: 12, memory: 12 }

type Side = Int where 1 <= it <= 12
type Small = Int where 0 <= it <= 5
data Batch { cpu: Side, memory: Side, count: Small, weight: Small }

// The slow model, which tries taking and leaving each copy.
fn heaviest_load(all: [Replica], weights: Map<Need, Weight>, cpu: Int, memory: Int) -> Int {
  need = all.first()?.need else return 0
  without = heaviest_load(all[1..], weights, cpu, memory)
  if need.cpu > cpu or need.memory > memory { return without }
  rest = heaviest_load(all[1..], weights, cpu - need.cpu, memory - need.memory)
  max(without, (weights.get(need) else 0) + rest)
}

test "a true limit is accepted, and one that's too low by 1 is refused" (drawn: List<Batch>) {
  var all = List<Replica>(), weights = Map<Need, Weight>()
  for batch in drawn[..min(drawn.size, 3)] {
    need = Resources { cpu: batch.cpu, memory: batch.memory }
    all.append(copies(batch.count, batch.cpu, batch.memory))
    weights[need] = batch.weight
  }

  limit = max(heaviest_load(all, weights, room.cpu, room.memory), 1)
  total = all.sum(it => weights.get(it.need) else 0)
  expect machines_shown(all, room, Weighing { weights, limit }) == total.ceil_div(limit)
  if limit > 1 {
    expect machines_shown(all, room, Weighing { weights, limit: limit - 1 }) == 0
  }
}

test "a wrong weighing gives way to the next" {
  // Two of these fit on a machine.
  need: Need = Resources { cpu: 5, memory: 1 }
  weights = Map.of([need], it => (it, Weight(1)))
  weighings = [1, 2, 3].map(limit => Weighing { weights, limit })
  expect first_bound_shown(copies(7, need.cpu, need.memory), room, weighings) == 4
  expect first_bound_shown(copies(7, need.cpu, need.memory), room, []) == 0
}

test "a check that runs out of steps accepts nothing" {
  // Only whole copies keep a load to 2, so the estimates can't settle it without a step.
  kinds = [5, 6].map(cpu => Kind { need: Resources { cpu, memory: 1 }, weight: 1, count: 9 })
  var enough = 3, too_few = 2
  expect check_limit(kinds, room, 2, [Rate { cpu: 0, memory: 0 }], edit enough)
  expect not check_limit(kinds, room, 2, [Rate { cpu: 0, memory: 0 }], edit too_few)
}
