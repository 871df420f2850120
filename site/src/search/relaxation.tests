import ../rules/bound { first_bound_shown }
import ../rules/resources { Resources }
import ../rules/workload { Replica }

// Twelve kinds in their hundreds, of which a machine holds from three to a few dozen.
fn hard_backlog(room: Resources) -> Backlog {
  needs = List.filled_by(12, i => Need(Resources {
    cpu: 150 + i * 113 % 900,
    memory: 700 + i * 1777 % 5000,
  }))

  Backlog {
    room,
    needs,
    counts: List.filled_by(12, i => 500 - i),
    are_solitary: List.filled(12, false),
  }
}

fn bound_confirmed(bound: Bound, backlog: Backlog) -> Int {
  var all = List<Replica>()
  for kind, need in backlog.needs {
    all.append(List.filled(backlog.counts[kind], Replica { service: kind, need, is_extra: false }))
  }

  first_bound_shown(all, backlog.room, [bound.weighing(backlog)])
}

test "a search that's cut short still proposes a bound that the check confirms" {
  backlog = hard_backlog(Resources { cpu: 3000, memory: 14_000 })
  var steps_left = each(1, 100, 1000, 5000)
  bound = relax(backlog, edit steps_left).bound
  expect steps_left <= 0 and bound.machines > 1
  expect bound_confirmed(bound, backlog) == bound.machines
}

test "the bound is confirmed even where the knapsack search runs out of steps" {
  backlog = hard_backlog(Resources { cpu: 7000, memory: 30_000 })
  var steps_left = step_budget
  relaxed = relax(backlog, edit steps_left)
  prices = List.filled_by(12, kind => total(relaxed.rows.map(row => row.inverse[kind])))
  expect not richest_mix(backlog, prices).is_best
  expect bound_confirmed(relaxed.bound, backlog) == relaxed.bound.machines
}

test "a packing that one order of the kinds misses is found in the opposite one" {
  rows = [(5, 4000, 1), (3, 3000, 16), (5, 2000, 10), (1, 1750, 1), (1, 1500, 8), (7, 1250, 13)]
  backlog = Backlog {
    room: Resources { cpu: 7000, memory: 30_000 },
    needs: rows.map(row => Need(Resources { cpu: row.1, memory: row.2 * 1000 })),
    counts: rows.map(row => row.0),
    are_solitary: List.filled(rows.size, false),
  }

  var steps_left = step_budget
  expect round_in_order(backlog, edit steps_left).mixes.size == 9

  found = round_relaxation(backlog).mixes
  expect found.size == 8
  expect List.filled_by(rows.size, kind => found.sum(mix => mix[kind])) == backlog.counts
}
