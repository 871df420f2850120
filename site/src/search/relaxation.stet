// Solves an easier problem, in which a mix can be used for part of a machine, and rounds its answer
// to whole machines. This is Gilmore and Gomory's method for cutting stock: the simplex method,
// with a knapsack search to find each mix that's worth bringing in.
import ./knapsack { richest_mix }
import ./mixes { Backlog, Mix }

// What floating point may be off by.
const slack = 1.0e-6

// The knapsack steps that one packing may take, so that the page keeps up with typing.
const step_budget = 60_000

// One of the mixes in use, on `machines` machines. `inverse` is its row of the basis's inverse.
data Row { mix: Mix, machines: F64, inverse: List<F64> }

data Relaxed { rows: List<Row>, at_least: Int }

pub data Rounded { mixes: List<Mix>, at_least: Int }

// Loads the machines that the easier problem is surest of, and solves it again for what's left.
pub fn round_relaxation(take backlog: Backlog) -> Rounded {
  var loaded = List<Mix>(), at_least = 0, steps_left = step_budget
  while not backlog.is_empty() and steps_left > 0 {
    relaxed = relax(backlog, edit steps_left)
    if loaded.is_empty() { at_least = relaxed.at_least }

    for mix in surest_mixes(relaxed.rows) {
      if not backlog.is_empty() { loaded.push(backlog.load_machine(mix)) }
    }
  }

  Rounded { mixes: loaded + mixes.largest_first(backlog), at_least }
}

// A mix for each whole machine in the rows. If there are none, it's the mix that comes closest.
fn surest_mixes(rows: [Row]) -> List<Mix> {
  whole = rows.flat_map(row => List.filled(whole_number((row.machines + slack).floor()), row.mix))
  if not whole.is_empty() { return whole }

  var closest = 0
  for i, row in rows {
    if row.machines > rows[closest].machines { closest = i }
  }

  [rows[closest].mix]
}

fn relax(backlog: Backlog, edit steps_left: Int) -> Relaxed {
  var rows = List.filled_by(backlog.needs.size, kind => single_kind_row(backlog, kind))
  var at_least = 0
  while steps_left > 0 {
    prices = List.filled_by(rows.size, kind => total(rows.map(row => row.inverse[kind])))
    haul = richest_mix(backlog, prices)
    steps_left -= haul.steps + rows.size

    // If no machine can hold more than the haul is worth, all the copies need at least this many.
    if haul.is_best and haul.worth > slack {
      machines = weighted_sum(backlog.counts, prices) / haul.worth
      at_least = max(at_least, whole_number((machines - slack).ceil()))
    }

    if haul.worth <= 1.0 + slack { break }
    bring_in(edit rows, haul.mix)
  }

  Relaxed { rows, at_least }
}

// The simplex method starts with a mix for each kind, of that kind alone.
fn single_kind_row(backlog: Backlog, kind: Size) -> Row {
  count = backlog.counts[kind].clamp(1, backlog.most_of(kind))
  Row {
    mix: List.filled_by(backlog.needs.size, i => if i == kind { count } else { 0 }),
    machines: F64(backlog.counts[kind]) / F64(count),
    inverse: List.filled_by(backlog.needs.size, i => if i == kind {
      1.0 / F64(count)
    } else {
      0.0
    }),
  }
}

// One pivot. It uses more and more of `mix` until a row is down to no machines, and replaces that.
fn bring_in(edit rows: List<Row>, mix: Mix) {
  rates = rows.map(row => weighted_sum(mix, row.inverse))

  var first_out: Size? = none, machines = 0.0
  for i, rate in rates {
    if rate > slack and (first_out is none or rows[i].machines / rate < machines) {
      (first_out, machines) = (i, rows[i].machines / rate)
    }
  }

  out = first_out else panic("the rates add up to the mix's worth, which is over 1")
  inverse = rows[out].inverse.map(x => x / rates[out])
  for i, rate in rates {
    rows[i].machines -= rate * machines
    for kind, x in inverse { rows[i].inverse[kind] -= rate * x }
  }

  rows[out] = Row { mix, machines, inverse }
}

fn weighted_sum(counts: [Int], weights: [F64]) -> F64 {
  total(List.filled_by(counts.size, i => F64(counts[i]) * weights[i]))
}

fn total(numbers: [F64]) -> F64 {
  var sum = 0.0
  for number in numbers { sum += number }
  sum
}

fn whole_number(x: F64) -> Int { max(x.to_int() else panic("not a count"), 0) }
