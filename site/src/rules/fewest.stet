// How few machines could keep the settings, however the copies were laid out.
import ./cluster { Cluster }
import ./fitting { machines_needed }
import ./plan { Plan }
import ./workload { Service }

// Whether the cluster has fewer than `needed` machines running at its worst, or has machines in too
// few zones to keep some service up.
pub fn is_too_small(cluster: Cluster, needed: Int, services: [Service]) -> Bool {
  cluster.survivors(if cluster.zones > 1 { some(0) } else { none }) < needed
    or services.any(it => it.kept_up(cluster.zones) > it.most_staying(cluster.zones_in_use()))
}

// The first count that isn't plainly too small. If the zones are kept even, it's an even one.
pub fn fewest_possible(plan: Plan) -> Size {
  claim result <= plan.cluster.size
  claim every size in 0..result {
    (plan.requirements.has_even_zones and size % plan.cluster.zones != 0)
      or is_too_small(
        Cluster { ..plan.cluster, size },
        machines_needed(plan.packing),
        plan.requirements.services,
      )
  }

  (needed, services) = (machines_needed(plan.packing), plan.requirements.services)
  for size in 0..plan.cluster.size {
    if plan.requirements.has_even_zones and size % plan.cluster.zones != 0 { continue }
    if not is_too_small(Cluster { ..plan.cluster, size }, needed, services) { return size }
  }

  plan.cluster.size
}
