// The search's view of the problem. Copies that need the same are of one kind, and a machine's load
// is just a count of each kind, so 500 copies are hardly more work than five.
import ../rules/bound { Weighing, Weight }
import ../rules/resources { Need, Resource, Resources }

// How many copies of each kind go on one machine.
pub type Mix = List<Int>

// The copies that still need a machine: `counts[i]` of them that each need `needs[i]`. A machine
// may have just one copy of a kind that's solitary.
pub data Backlog { room: Resources, needs: List<Need>, counts: List<Int>, are_solitary: List<Bool> }

pub fn Backlog.is_empty(self) -> Bool { @counts.all(count => count == 0) }

pub fn Backlog.empty_mix(self) -> Mix { List.filled(@needs.size, 0) }

// The same copies, with their kinds in the opposite order.
pub fn Backlog.reversed(self) -> Backlog {
  Backlog {
    room: @room,
    needs: @needs.reversed(),
    counts: @counts.reversed(),
    are_solitary: @are_solitary.reversed(),
  }
}

// How many copies of one kind a machine could hold by themselves.
pub fn Backlog.most_of(self, kind: Size) -> Int {
  if @are_solitary[kind] { return 1 }
  min(@room.cpu / @needs[kind].cpu, @room.memory / @needs[kind].memory)
}

fn Backlog.total(self, mix: [Int], resource: Resource) -> Int {
  var total = 0
  for kind, count in mix { total += count * @needs[kind].of(resource) }
  total
}

// No packing can use fewer machines than this, since the totals or one of the kinds need as many.
pub fn Backlog.plain_bound(self) -> Int {
  var bound = 0
  for resource in Resource.all {
    bound = max(bound, @total(@counts, resource).ceil_div(@room.of(resource)))
  }

  for kind, count in @counts { bound = max(bound, count.ceil_div(@most_of(kind))) }
  bound
}

// The weighing that shows the plain bound. It counts one kind alone, or weighs every copy by what
// it needs of one resource.
pub fn Backlog.plain_weighing(self) -> Weighing {
  bound = @plain_bound()
  for kind, count in @counts {
    if count.ceil_div(@most_of(kind)) == bound {
      return Weighing {
        weights: Map.of([@needs[kind]], need => (need, Weight(1))),
        limit: @most_of(kind),
      }
    }
  }

  resource: Resource = if @total(@counts, :cpu).ceil_div(@room.cpu) == bound {
    :cpu
  } else {
    :memory
  }

  Weighing {
    weights: Map.of(@needs, need => (need, Weight(need.of(resource)))),
    limit: @room.of(resource),
  }
}

// A copy's share of a machine's processors plus its share of the memory.
pub fn Backlog.bulk_of(self, kind: Size) -> F64 {
  F64(@needs[kind].cpu) / F64(@room.cpu) + F64(@needs[kind].memory) / F64(@room.memory)
}

// Loads one machine with what's left of `wanted`, and then with whatever else fits. So no copy that
// goes on a later machine would have fitted on this one.
pub fn Backlog.load_machine(edit self, wanted: [Int]) -> Mix {
  var mix = List.filled_by(wanted.size, kind => min(wanted[kind], @counts[kind]))
  for kind, count in mix { @counts[kind] -= count }

  var cpu = @room.cpu - @total(mix, :cpu), memory = @room.memory - @total(mix, :memory)
  while @best_match(mix, cpu, memory) is some(kind) {
    mix[kind] += 1
    @counts[kind] -= 1
    cpu -= @needs[kind].cpu
    memory -= @needs[kind].memory
  }

  mix
}

// The kind that best fills a gap. It favors large copies, and those that want most of the resource
// that the gap has most of.
fn Backlog.best_match(self, mix: [Int], cpu: Int, memory: Int) -> Size? {
  cpu_weight = F64(cpu) / F64(@room.cpu) / F64(@room.cpu)
  memory_weight = F64(memory) / F64(@room.memory) / F64(@room.memory)

  var best: Size? = none, best_score = 0.0
  for kind, need in @needs {
    if @counts[kind] == 0 or need.cpu > cpu or need.memory > memory { continue }
    if mix[kind] > 0 and @are_solitary[kind] { continue }
    score = F64(need.cpu) * cpu_weight + F64(need.memory) * memory_weight
    if score > best_score { (best, best_score) = (kind, score) }
  }

  best
}

// Gives every machine an even share of each kind, which suits many small copies.
pub fn share_evenly(take backlog: Backlog) -> List<Mix> {
  var mixes = List<Mix>()
  while not backlog.is_empty() {
    machines = backlog.plain_bound()
    mixes.push(backlog.load_machine(backlog.counts.map(count => count / machines)))
  }

  mixes
}

// Starts every machine with the largest copy that's left, which suits a few large copies.
pub fn largest_first(take backlog: Backlog) -> List<Mix> {
  var mixes = List<Mix>()
  while not backlog.is_empty() { mixes.push(backlog.load_machine(backlog.empty_mix())) }
  mixes
}
