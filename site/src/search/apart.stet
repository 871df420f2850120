// Looks for a placement that keeps copies apart on few machines. As with search.stet, nothing here
// is proved: rules/spread.stet does the placing, and checks what comes of it.
import ../rules/cluster { Cluster, Zones, smallest_for }
import ../rules/order { Ranking }
import ../rules/packing { Packing }
import ./mixes { Mix }
import ./placement { Demand, Placement, demand_of }
import ./squeeze { squeeze }
import ./zoning

// The steps for each of a size's two ways of squeezing, so that the page keeps up with typing.
const step_budget = 300_000

// `tight` packs the copies with the solitary ones apart. No count below `floor` is worth trying.
data Start { demand: Demand, tight: List<Mix>, floor: Size }

// A placement of the packing's copies that works. If the zones are to be even, it only squeezes
// them onto counts that are.
pub fn fewest(packing: Packing, ranking: Ranking, zones: Zones, is_even: Bool) -> Placement {
  start_from(packing, ranking, zones).shrink(if is_even { zones } else { 1 })
}

// Placements for a count that may be too small, from the one that keeps most up to the tightest.
// It searches just as `fewest` does, so that trying a count seldom undercuts the recommended one.
pub fn attempts(packing: Packing, ranking: Ranking, cluster: Cluster) -> List<Placement> {
  start = start_from(packing, ranking, cluster.zones_in_use())
  if cluster.size >= start.floor {
    found = start.shrink(1)
    if found.size <= cluster.size { return [found] }
  }

  [zoning.share_out(start.demand, start.tight), zoning.deal(start.demand, start.tight)]
}

fn start_from(packing: Packing, ranking: Ranking, zones: Zones) -> Start {
  (demand, loads) = demand_of(packing, ranking, zones)
  tight = zoning.with_solitary_apart(demand.backlog, loads)
  needed = max(packing.machines.size, max(tight.bound.machines, demand.backlog.plain_bound()))
  in_enough_zones = ranking.services.map(it => it.zones_needed(zones)).max() else 0
  Start {
    demand,
    tight: tight.mixes,
    floor: max(smallest_for(needed, zones).size, in_enough_zones),
  }
}

// Most clusters can be squeezed straight onto the floor. For the rest, it starts from a placement
// that works, and takes `stride` machines away for as long as it can.
fn Start.shrink(self, stride: Size) -> Placement {
  floor = @floor.ceil_div(stride) * stride
  var best = zoning.share_out(@demand, @tight)
  if best.size <= floor or @demand.zones == 1 { return best }

  var steps_left = step_budget
  direct = squeeze(@demand, zoning.deal(@demand, @tight), floor, edit steps_left)
  if direct is some(found) { return found }

  steps_left = step_budget
  while best.size > floor {
    best = squeeze(@demand, best, (best.size - 1) / stride * stride, edit steps_left) else break
  }

  best
}
