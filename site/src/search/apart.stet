// Looks for a placement that keeps copies apart on few machines. As with search.stet, nothing here
// is proved: rules/spread.stet does the placing, and checks what comes of it.
import ../rules/cluster { Cluster, smallest_for }
import ../rules/packing { Packing }
import ../rules/workload { Service }
import ./mixes { Mix }
import ./placement { Demand, Placement, demand_of }
import ./relaxation { Rounded }
import ./squeeze { squeeze }
import ./zoning

// The steps for each of a size's two ways of squeezing, so that the page keeps up with typing.
const step_budget = 200_000

// A placement of the packing's copies that works. It looks for none that's smaller than `least`,
// and if the zones are to be even, for none that isn't.
pub fn fewest(packing: Packing, services: [Service], least: Cluster, is_even: Bool) -> Placement {
  (demand, loads) = demand_of(packing, services, least.zones)
  tight = zoning.with_solitary_apart(demand.backlog, loads)
  stride = if is_even { least.zones } else { 1 }
  floor = max(least.size, worth_trying(demand, tight)).ceil_div(stride) * stride
  shrink(demand, tight.mixes, floor, stride)
}

// Placements for a count that may be too small, from the one that keeps most up to the tightest.
pub fn attempts(packing: Packing, services: [Service], cluster: Cluster) -> List<Placement> {
  (demand, loads) = demand_of(packing, services, cluster.zones_in_use())
  tight = zoning.with_solitary_apart(demand.backlog, loads)
  if cluster.size >= worth_trying(demand, tight) {
    found = shrink(demand, tight.mixes, cluster.size, 1)
    if found.size <= cluster.size { return [found] }
  }

  [zoning.share_out(demand, tight.mixes), zoning.deal(demand, tight.mixes)]
}

// Fewer machines than this have too little room, or are in too few zones.
fn worth_trying(demand: Demand, tight: Rounded) -> Size {
  var fewest =
    smallest_for(max(tight.bound.machines, demand.backlog.plain_bound()), demand.zones).size
  for service, most in demand.most_in_a_zone {
    own = demand.backlog.counts[service] - demand.extras[service]
    fewest = max(fewest, own.ceil_div(most))
  }

  fewest
}

// Most clusters can be squeezed straight onto `floor` machines. For the rest, it starts from a
// placement that works, and takes `stride` machines away for as long as it can.
fn shrink(demand: Demand, tight: [Mix], floor: Size, stride: Size) -> Placement {
  var best = zoning.share_out(demand, tight)
  if best.size <= floor or demand.zones == 1 { return best }

  var steps_left = step_budget
  if squeeze(demand, zoning.deal(demand, tight), floor, edit steps_left) is some(found) {
    return found
  }

  steps_left = step_budget
  while best.size > floor {
    best = squeeze(demand, best, (best.size - 1) / stride * stride, edit steps_left) else break
  }

  best
}
