// Looks for a placement that keeps copies apart on few machines. As with search.stet, nothing here
// is proved: rules/spread.stet does the placing, and checks what comes of it.
import ../rules/cluster { Cluster }
import ../rules/packing { Packing }
import ../rules/workload { Service }
import ./placement { Placement, demand_of }
import ./zoning

// A placement of the packing's copies that works. It looks for none that's smaller than `least`.
pub fn fewest(packing: Packing, services: [Service], least: Cluster) -> Placement {
  (demand, loads) = demand_of(packing, services, least.zones)
  zoning.share_out(demand, zoning.with_solitary_apart(demand.backlog, loads).mixes)
}

// Placements for a count that may be too small, from the one that keeps most up to the tightest.
pub fn attempts(packing: Packing, services: [Service], cluster: Cluster) -> List<Placement> {
  (demand, loads) = demand_of(packing, services, cluster.zones_in_use())
  tight = zoning.with_solitary_apart(demand.backlog, loads).mixes
  [zoning.share_out(demand, tight), zoning.deal(demand, tight)]
}
