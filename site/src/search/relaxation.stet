// Solves an easier problem, in which a mix can be used for part of a machine, and rounds its answer
// to whole machines. This is Gilmore and Gomory's method for cutting stock: the simplex method,
// with a knapsack search to find each mix that's worth bringing in.
import ../rules/bound { Weighing, Weight, max_weight }
import ../rules/resources { Need }
import ./knapsack { richest_mix }
import ./mixes { Backlog, Mix }

// What floating point may be off by.
const slack = 1.0e-6

// The knapsack steps that one packing may take, so that the page keeps up with typing.
const step_budget = 60_000

// One of the mixes in use, on `machines` machines. `inverse` is its row of the basis's inverse.
data Row { mix: Mix, machines: F64, inverse: List<F64> }

// The copies seem to need this many machines, if each kind takes up its share of one.
pub data Bound { machines: Int = 0, shares: List<F64> = [] }

data Relaxed { rows: List<Row>, bound: Bound }

pub data Rounded { mixes: List<Mix>, bound: Bound }

// Puts a bound of two machines or more in whole numbers, for the rules to check. The limit is the
// highest that still shows the bound, which leaves room for rounding and shortens the check.
pub fn Bound.weighing(self, backlog: Backlog) -> Weighing {
  var kinds = List.filled_by(@shares.size, kind => kind).filter(kind => @shares[kind] > 0.0)
  kinds.sort_with((a, b) => @shares[a] / backlog.bulk_of(a) > @shares[b] / backlog.bulk_of(b))

  var weights = Map<Need, Weight>(), total_weight = 0
  for kind in kinds {
    weight = (@shares[kind] * F64(max_weight)).to_int_clamped(0, max_weight)
    weights[backlog.needs[kind]] = weight
    total_weight += weight * backlog.counts[kind]
  }

  Weighing { weights, limit: (total_weight - 1) / (@machines - 1) }
}

// The order of the kinds breaks ties, and can cost a machine. So if the bound is missed, any steps
// that are left go to trying the opposite order.
pub fn round_relaxation(backlog: Backlog) -> Rounded {
  var steps_left = step_budget
  first = round_in_order(backlog, edit steps_left)
  if steps_left <= 0 or first.mixes.size <= max(first.bound.machines, backlog.plain_bound()) {
    return first
  }

  second = round_in_order(backlog.reversed(), edit steps_left).mixes.map(mix => mix.reversed())
  if second.size < first.mixes.size { Rounded { ..first, mixes: second } } else { first }
}

// Loads the machines that the easier problem is surest of, and solves it again for what's left.
fn round_in_order(take backlog: Backlog, edit steps_left: Int) -> Rounded {
  var loaded = List<Mix>(), bound = Bound {}
  while not backlog.is_empty() and steps_left > 0 {
    relaxed = relax(backlog, edit steps_left)
    if loaded.is_empty() { bound = relaxed.bound }

    for mix in surest_mixes(relaxed.rows) {
      if not backlog.is_empty() { loaded.push(backlog.load_machine(mix)) }
    }
  }

  Rounded { mixes: loaded + mixes.largest_first(backlog), bound }
}

// A mix for each whole machine in the rows. If there are none, it's the mix that comes closest.
fn surest_mixes(rows: [Row]) -> List<Mix> {
  whole = rows.flat_map(row => List.filled(whole_number((row.machines + slack).floor()), row.mix))
  if not whole.is_empty() { return whole }

  var closest = 0
  for i, row in rows {
    if row.machines > rows[closest].machines { closest = i }
  }

  [rows[closest].mix]
}

fn relax(backlog: Backlog, edit steps_left: Int) -> Relaxed {
  var rows = List.filled_by(backlog.needs.size, kind => single_kind_row(backlog, kind))
  var bound = Bound {}
  while steps_left > 0 {
    prices = List.filled_by(rows.size, kind => total(rows.map(row => row.inverse[kind])))
    haul = richest_mix(backlog, prices)
    steps_left -= haul.steps + rows.size

    // If no machine can hold more than the haul is worth, all the copies need at least this many.
    if haul.is_best and haul.worth > slack {
      shares = prices.map(price => price / haul.worth)
      machines = whole_number((weighted_sum(backlog.counts, shares) - slack).ceil())
      if machines > bound.machines { bound = Bound { machines, shares } }
    }

    if haul.worth <= 1.0 + slack { break }
    bring_in(edit rows, haul.mix)
  }

  Relaxed { rows, bound }
}

// The simplex method starts with a mix for each kind, of that kind alone.
fn single_kind_row(backlog: Backlog, kind: Size) -> Row {
  count = backlog.counts[kind].clamp(1, backlog.most_of(kind))
  Row {
    mix: List.filled_by(backlog.needs.size, i => if i == kind { count } else { 0 }),
    machines: F64(backlog.counts[kind]) / F64(count),
    inverse: List.filled_by(backlog.needs.size, i => if i == kind {
      1.0 / F64(count)
    } else {
      0.0
    }),
  }
}

// One pivot. It uses more and more of `mix` until a row is down to no machines, and replaces that.
fn bring_in(edit rows: List<Row>, mix: Mix) {
  rates = rows.map(row => weighted_sum(mix, row.inverse))

  var first_out: Size? = none, machines = 0.0
  for i, rate in rates {
    if rate > slack and (first_out is none or rows[i].machines / rate < machines) {
      (first_out, machines) = (i, rows[i].machines / rate)
    }
  }

  out = first_out else panic("the rates add up to the mix's worth, which is over 1")
  inverse = rows[out].inverse.map(x => x / rates[out])
  for i, rate in rates {
    rows[i].machines -= rate * machines
    for kind, x in inverse { rows[i].inverse[kind] -= rate * x }
  }

  rows[out] = Row { mix, machines, inverse }
}

fn weighted_sum(counts: [Int], weights: [F64]) -> F64 {
  total(List.filled_by(counts.size, i => F64(counts[i]) * weights[i]))
}

fn total(numbers: [F64]) -> F64 {
  var sum = 0.0
  for number in numbers { sum += number }
  sum
}

fn whole_number(x: F64) -> Int { max(x.to_int() else panic("not a count"), 0) }
