// How few machines could keep the settings, however the copies were laid out.
import ./cluster { Cluster }
import ./fitting { machines_needed, no_layout_needs_fewer }
import ./layout { Outages }
import ./plan { Plan, runs_no_more_than_its_copies }
import ./uptime { keeps_enough_up, no_layout_keeps_more_up }
import ./workload { Service }

// Whether the cluster has fewer than `needed` machines running at its worst, or has machines in too
// few zones to keep some service up.
fn is_too_small(cluster: Cluster, needed: Int, services: [Service]) -> Bool {
  cluster.survivors(if cluster.zones > 1 { some(0) } else { none }) < needed
    or services.any(it => it.kept_up(cluster.zones) > it.most_staying(cluster.zones_in_use()))
}

// The first count that isn't plainly too small. If the zones are kept even, it's an even one.
pub fn fewest_possible(plan: Plan) -> Size {
  claim result <= plan.cluster.size
  claim every size in 0..result {
    (plan.requirements.has_even_zones and size % plan.cluster.zones != 0)
      or is_too_small(
        Cluster { ..plan.cluster, size },
        machines_needed(plan.packing),
        plan.requirements.services,
      )
  }

  (needed, services) = (machines_needed(plan.packing), plan.requirements.services)
  for size in 0..plan.cluster.size {
    if plan.requirements.has_even_zones and size % plan.cluster.zones != 0 { continue }
    if not is_too_small(Cluster { ..plan.cluster, size }, needed, services) { return size }
  }

  plan.cluster.size
}

// Any `other` layouts of the same copies that do what the plan's do have that many machines or
// more.
pub proof fn no_layout_uses_fewer(plan: Plan, other: Outages) {
  require other.packing == plan.packing and other.cluster.zones == plan.cluster.zones
  require if plan.requirements.has_even_zones { other.cluster.size % other.cluster.zones == 0 }
  require other.places_every_copy()
  require keeps_enough_up(other.all_up, plan.requirements.services)
  claim other.cluster.size >= fewest_possible(plan)

  no_layout_needs_fewer(
    if other.cluster.zones > 1 { other.layouts[0] } else { other.all_up },
    plan.packing,
  )
  prove every position, service in plan.requirements.services {
    service.kept_up(other.cluster.zones) <= service.most_staying(other.cluster.zones_in_use())
  } by {
    runs_no_more_than_its_copies(plan, other.all_up, position)
    no_layout_keeps_more_up(other.all_up, position, service, service.kept_up(other.cluster.zones))
  }

  prove not is_too_small(other.cluster, machines_needed(plan.packing), plan.requirements.services)
}
