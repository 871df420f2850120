// Tries to fit a placement on fewer machines, by letting lost copies restart in the gaps.
//
// Each copy has a home, and a refuge in another zone. A machine has a cell for each other zone,
// which holds what it runs while that zone is down: the copies whose home it is, and that zone's
// copies whose refuge it is. Cells may be overfilled for a while, and zones may have too many of a
// service. The copies that are in such trouble keep moving to where they cause the least, and any
// trouble that lasts comes to count for more, until it pushes something else out of the way. This
// is known as guided local search.
import ../rules/resources { Resources }
import ./placement { Bundle, Demand, Placement }

// With more cells than this, looking through them for each move takes too long to get anywhere.
const max_cells = 2000

// What it counts for that a cell is in trouble at all, and for each solitary copy too many. An
// overflow counts for its share of a machine.
const any_trouble = 0.3
const one_too_many = 0.2

// After each round, trouble that's still there counts for more, and any other for less.
const growth = 2.0
const decay = 0.85
const max_weight = 1.0e9

// `held` counts the copies of each solitary service, and `doubles` those after a service's first.
data Cell { cpu: Int = 0, memory: Int = 0, held: List<Int>, doubles: Int = 0, weight: F64 = 1.0 }

// How many copies of a service each zone has, and how many of them are too many.
data Shares { counts: List<Int>, excess: Int = 0, weight: F64 = 1.0 }

data Item { rank: Size, count: Int, cpu: Int, memory: Int, is_solitary: Bool }

data Seat { home: Size, refuge: Size }

type Search {
  demand: Demand,
  size: Size,
  cells: List<Cell>,
  shares: List<Shares>,
  troubles: Int = 0,
  steps: Int = 0,
  seed: Int = 1,
}

// A placement on `size` machines that's reached from `start`, unless the steps run out first. There
// have to be two zones or more, and two machines or more.
pub fn squeeze(demand: Demand, start: Placement, size: Size, edit steps_left: Int) -> Placement? {
  if size * demand.zones > max_cells or steps_left <= 0 { return none }

  services = demand.extras.size
  var search = Search {
    demand,
    size,
    cells: List.filled(size * demand.zones, Cell { held: List.filled(services, 0) }),
    shares: List.filled(services, Shares { counts: List.filled(demand.zones, 0) }),
  }

  bundles = search.settle(split(demand, with_refuges(start, size)), steps_left)
  steps_left -= search.steps
  Placement { zones: start.zones, size, bundles: try bundles }
}

// Sends each load that has no refuge to a spare machine, as far as they go.
fn with_refuges(start: Placement, size: Size) -> List<Bundle> {
  var is_loaded = List.filled(max(start.size, size), false)
  for bundle in start.bundles { is_loaded[bundle.home] = true }

  var spare_for: List<Size?> = List.filled(is_loaded.size, none)
  for zone in 0..start.zones {
    var spares =
      List.filled_by(size, it => it).filter(it => not is_loaded[it] and it % start.zones != zone)
    for home in zone..size by start.zones {
      if is_loaded[home] { spare_for[home] = spares.pop() }
    }
  }

  start.bundles.map(it => Bundle { ..it, refuge: it.refuge else spare_for[it.home] })
}

// Copies move one at a time, unless there are many and they're small. The largest come first.
fn split(demand: Demand, bundles: [Bundle]) -> List<Bundle> {
  var parts = List<Bundle>()
  for bundle in bundles {
    rank = bundle.rank
    most = max(min(demand.backlog.most_of(rank) / 16, demand.backlog.counts[rank] / 24), 1)
    for done in 0..bundle.count by most {
      parts.push(Bundle { ..bundle, count: min(most, bundle.count - done) })
    }
  }

  parts.sort_with((a, b) => bulk_of(demand, a) > bulk_of(demand, b))
  parts
}

fn bulk_of(demand: Demand, bundle: Bundle) -> F64 {
  F64(bundle.count) * demand.backlog.bulk_of(bundle.rank)
}

fn Search.settle(edit self, bundles: [Bundle], max_steps: Int) -> List<Bundle>? {
  items = bundles.map(it => @item_for(it))
  var seats = List.filled(items.size, Seat { home: 0, refuge: 0 }), unseated = List<Size>()
  for i, bundle in bundles {
    if bundle.refuge is some(refuge) and max(bundle.home, refuge) < @size {
      seats[i] = Seat { home: bundle.home, refuge }
      @add(items[i], seats[i], 1)
    } else {
      unseated.push(i)
    }
  }

  for i in unseated {
    if @steps > max_steps { return none }
    seats[i] = @cheapest_seat(items[i])
    @add(items[i], seats[i], 1)
  }

  while @troubles > 0 {
    first = @draw(items.size)
    for turn in 0..items.size {
      if @steps > max_steps { return none }
      i = (first + turn) % items.size
      if not @is_in_trouble(items[i], seats[i]) { continue }
      @add(items[i], seats[i], -1)
      seats[i] = @cheapest_seat(items[i])
      @add(items[i], seats[i], 1)
    }

    @reweigh()
  }

  List.filled_by(items.size, i => Bundle {
    ..bundles[i],
    home: seats[i].home,
    refuge: seats[i].refuge,
  })
}

fn Search.item_for(self, bundle: Bundle) -> Item {
  need = @demand.backlog.needs[bundle.rank]
  Item {
    rank: bundle.rank,
    count: bundle.count,
    cpu: bundle.count * need.cpu,
    memory: bundle.count * need.memory,
    is_solitary: @demand.backlog.are_solitary[bundle.rank],
  }
}

// Puts the item in its seat, or with a `sign` of -1 takes it out. The cell that a machine has for
// its own zone is never used, so the refuge's stands in for it.
fn Search.add(edit self, item: Item, seat: Seat, sign: Int) {
  (zones, room) = (@demand.zones, @demand.backlog.room)
  for lost in 0..zones {
    edit cell = @cells[seat.machine_with(lost, zones) * zones + lost]
    if cell.is_in_trouble(room) { @troubles -= 1 }
    cell.cpu += sign * item.cpu
    cell.memory += sign * item.memory
    if item.is_solitary {
      before = cell.held[item.rank]
      cell.held[item.rank] += sign
      cell.doubles += max(before + sign - 1, 0) - max(before - 1, 0)
    }

    if cell.is_in_trouble(room) { @troubles += 1 }
  }

  edit shares = @shares[item.rank]
  @troubles -= shares.excess
  shares.counts[seat.home % zones] += sign * item.count
  shares.excess = @demand.excess(item.rank, shares.counts)
  @troubles += shares.excess
  @steps += zones
}

// Where the copies run while that zone is down.
fn Seat.machine_with(self, lost: Size, zones: Size) -> Size {
  if @home % zones == lost { @refuge } else { @home }
}

fn Cell.is_in_trouble(self, room: Resources) -> Bool {
  @cpu > room.cpu or @memory > room.memory or @doubles > 0
}

fn Search.is_in_trouble(edit self, item: Item, seat: Seat) -> Bool {
  zones = @demand.zones
  @steps += 1
  for lost in 0..zones {
    cell = @cells[seat.machine_with(lost, zones) * zones + lost]
    if cell.is_in_trouble(@demand.backlog.room) { return true }
  }

  shares = @shares[item.rank]
  shares.excess > 0 and shares.counts[seat.home % zones] > @demand.most_in_a_zone[item.rank]
}

// Ties go to whichever comes first from a random start, so that the search doesn't go in circles.
fn Search.cheapest_seat(edit self, item: Item) -> Seat {
  (zones, room) = (@demand.zones, @demand.backlog.room)
  var at_home = List.filled(@size, 0.0)
  var refuges = List.filled(zones, 0), at_refuge = List.filled(zones, F64.infinity())
  first_refuge = @draw(@size)
  for turn in 0..@size {
    machine = (first_refuge + turn) % @size
    for lost in 0..zones {
      if lost == machine % zones { continue }
      cost = @cells[machine * zones + lost].cost_of(item, room)
      at_home[machine] += cost
      if cost < at_refuge[lost] { (refuges[lost], at_refuge[lost]) = (machine, cost) }
    }
  }

  in_zone = List.filled_by(zones, zone => at_refuge[zone] + @crowding_cost(item, zone))
  var best: Size = 0, least = F64.infinity()
  first_home = @draw(@size)
  for turn in 0..@size {
    home = (first_home + turn) % @size
    cost = at_home[home] + in_zone[home % zones]
    if cost < least { (best, least) = (home, cost) }
  }

  @steps += @cells.size
  Seat { home: best, refuge: refuges[best % zones] }
}

// How much more trouble the cell would be in with the item.
fn Cell.cost_of(self, item: Item, room: Resources) -> F64 {
  doubles = if item.is_solitary and @held[item.rank] > 0 { @doubles + 1 } else { @doubles }
  after = trouble(@cpu + item.cpu, @memory + item.memory, doubles, room)
  if after == 0.0 { 0.0 } else { @weight * (after - trouble(@cpu, @memory, @doubles, room)) }
}

fn trouble(cpu: Int, memory: Int, doubles: Int, room: Resources) -> F64 {
  if cpu <= room.cpu and memory <= room.memory and doubles == 0 { return 0.0 }
  any_trouble
    + F64(max(cpu - room.cpu, 0)) / F64(room.cpu)
    + F64(max(memory - room.memory, 0)) / F64(room.memory)
    + F64(doubles) * one_too_many
}

// The same, for the zone's share of the item's service.
fn Search.crowding_cost(self, item: Item, zone: Size) -> F64 {
  shares = @shares[item.rank]
  if shares.counts[zone] + item.count <= @demand.most_in_a_zone[item.rank] { return 0.0 }
  var counts = copy shares.counts
  counts[zone] += item.count
  shares.weight * one_too_many * F64(@demand.excess(item.rank, counts) - shares.excess)
}

fn Search.reweigh(edit self) {
  room = @demand.backlog.room
  for edit cell in @cells {
    cell.weight = next_weight(cell.weight, cell.is_in_trouble(room))
  }

  for edit shares in @shares {
    shares.weight = next_weight(shares.weight, shares.excess > 0)
  }

  @steps += @cells.size / 2
}

fn next_weight(weight: F64, is_in_trouble: Bool) -> F64 {
  if is_in_trouble { min(weight * growth, max_weight) } else { max(weight * decay, 1.0) }
}

// Park and Miller's generator, whose numbers are small enough to be quick in a browser. The seed
// is fixed, so that the same inputs always get the same drawing.
fn Search.draw(edit self, below: Size) -> Size {
  @seed = @seed * 48_271 % 2_147_483_647
  @seed % below
}
