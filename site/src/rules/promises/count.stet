// The promises under "The count" in README.md.
import ../fewest { fewest_possible, is_too_small }
import ../fitting { machines_needed, no_layout_needs_fewer }
import ../layout { Outages }
import ../plan { Plan, runs_no_more_than_its_copies }
import ../uptime { keeps_enough_up, no_layout_keeps_more_up }

// Any `other` layouts of the same copies that do what the plan's do have no fewer machines than
// the page's bound.
pub proof fn no_layout_uses_fewer(plan: Plan, other: Outages) {
  require other.packing == plan.packing and other.cluster.zones == plan.cluster.zones
  require if plan.requirements.has_even_zones { other.cluster.size % other.cluster.zones == 0 }
  require other.places_every_copy()
  require keeps_enough_up(other.all_up, plan.requirements.services)
  claim other.cluster.size >= fewest_possible(plan)

  no_layout_needs_fewer(
    if other.cluster.zones > 1 { other.layouts[0] } else { other.all_up },
    plan.packing,
  )
  prove every position, service in plan.requirements.services {
    service.kept_up(other.cluster.zones) <= service.most_staying(other.cluster.zones_in_use())
  } by {
    runs_no_more_than_its_copies(plan, other.all_up, position)
    no_layout_keeps_more_up(other.all_up, position, service, service.kept_up(other.cluster.zones))
  }

  prove not is_too_small(other.cluster, machines_needed(plan.packing), plan.requirements.services)
}
