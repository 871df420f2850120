// Finds the mix that's worth most, given a price for each kind of copy.
import ./mixes { Backlog, Mix }

// Enough to finish on a machine that holds a dozen copies or so. With many more than that, the
// greedy rules are good already.
const max_steps = 3000

// If the search ran out of steps, it isn't `is_best`, and some other mix may be worth more.
pub data Haul { mix: Mix, worth: F64, is_best: Bool, steps: Int }

// A kind of copy, with its need as the search uses it.
data Item { kind: Size, price: F64, count: Int, cpu: Int, memory: Int, bulk: F64 }

type Search { items: List<Item>, room_cpu: F64, room_memory: F64, mix: Mix, best: Haul }

pub fn richest_mix(backlog: Backlog, prices: [F64]) -> Haul {
  (room_cpu, room_memory) = (F64(backlog.room.cpu), F64(backlog.room.memory))

  var items = List<Item>()
  for kind, need in backlog.needs {
    count = min(backlog.counts[kind], backlog.most_of(kind))
    if count == 0 or prices[kind] <= 0.0 { continue }
    bulk = backlog.bulk_of(kind)
    items.push(Item { kind, price: prices[kind], count, cpu: need.cpu, memory: need.memory, bulk })
  }

  items.sort_with((a, b) => a.price / a.bulk > b.price / b.bulk)

  nothing = Haul { mix: backlog.empty_mix(), worth: 0.0, is_best: true, steps: 0 }
  var search = Search { items, room_cpu, room_memory, mix: backlog.empty_mix(), best: nothing }
  search.explore(0, backlog.room.cpu, backlog.room.memory, 0.0)
  search.best
}

// Tries each count of the item at `next`, and of those after it, in the gap that's left.
fn Search.explore(edit self, next: Size, cpu: Int, memory: Int, worth: F64) {
  if worth > @best.worth { (@best.mix, @best.worth) = (@mix, worth) }
  if next == @items.size or worth + @most_to_gain(next, cpu, memory) <= @best.worth { return }

  item = @items[next]
  for count in reverse 0..=min(item.count, min(cpu / item.cpu, memory / item.memory)) {
    if @best.steps == max_steps {
      @best.is_best = false
      break
    }

    @best.steps += 1
    @mix[item.kind] = count
    gain = F64(count) * item.price
    @explore(next + 1, cpu - count * item.cpu, memory - count * item.memory, worth + gain)
  }

  @mix[item.kind] = 0
}

// More than the items from `next` on could add. It's the least of three generous estimates, which
// allow parts of copies and look only at bulk, only at processors, and only at memory.
fn Search.most_to_gain(self, next: Size, cpu: Int, memory: Int) -> F64 {
  var bulk_left = F64(cpu) / @room_cpu + F64(memory) / @room_memory
  var by_bulk = 0.0, by_cpu = 0.0, by_memory = 0.0
  for item in @items[next..] {
    if item.cpu > cpu or item.memory > memory { continue }
    taken = min(F64(item.count), max(bulk_left, 0.0) / item.bulk)
    bulk_left -= taken * item.bulk
    by_bulk += taken * item.price
    by_cpu = max(by_cpu, item.price * F64(cpu) / F64(item.cpu))
    by_memory = max(by_memory, item.price * F64(memory) / F64(item.memory))
  }

  min(by_bulk, min(by_cpu, by_memory))
}
