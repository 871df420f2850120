// The promises under "Losing a zone" and "Keeping copies apart" in README.md.
import ../fitting { machines_needed, no_layout_needs_fewer }
import ../judgment { judge, keeps_up_as_asked }
import ../layout { Outages, loads_still_move_whole, moves_loads_whole }
import ../machine { replicas_on }
import ../moments { is_enough }
import ../plan { Plan, no_layout_doubles_up, runs_no_more_than_its_copies }
import ../uptime { keeps_as_many_up, keeps_enough_up, no_layout_keeps_more_up }
import ../working { Working }
import ../workload { asking_too_much }
import ./drawn { are_drawn, is_drawn_in_update }

// The recommended count and any larger one are resilient, unless too much was asked.
pub proof fn enough_machines_are_resilient(working: Working, during: Outages) {
  spec plan = working.plan

  require is_drawn_in_update(working, during)
  require during.cluster.size >= plan.cluster.size and plan.cluster.zones > 1

  claim if judge(plan, during) returns judgment {
    judgment.standing == :resilient
      or not asking_too_much(plan.requirements.services, plan.cluster.zones).is_empty()
  }
}

// The verdict gives a single zone as a reason for "Not resilient".
pub proof fn one_zone_is_never_resilient(outages: Outages) {
  require outages.cluster.zones == 1 and not outages.packing.machines.is_empty()
  claim not outages.all_fit()

  prove replicas_on(outages.layouts[0].machines).is_empty()
}

// A count that's called impossible isn't resilient with any `other` layouts of the same copies.
pub proof fn impossible_means_no_layout(plan: Plan, drawn: Outages, other: Outages) {
  require drawn.packing == plan.packing
  require other.packing == plan.packing and other.cluster == drawn.cluster
  require other.all_fit() and keeps_up_as_asked(other.all_up, plan.requirements.services)
  claim if judge(plan, drawn) returns judgment { judgment.standing != :impossible }

  asks_no_more_than_is_possible(plan, other)
  prove every layout in other.layouts {
    other.cluster.survivors(layout.lost) >= machines_needed(plan.packing)
  } by {
    no_layout_needs_fewer(layout, plan.packing)
  }
}

// If the update has enough spare machines, a lost zone's loads move whole between updates too.
pub proof fn spares_take_whole_loads(
  working: Working,
  during: Outages,
  between: Outages,
  zone: Size,
) {
  require are_drawn(working, during, between) and zone < working.plan.cluster.zones
  require is_enough(working.plan, during)
  claim if during.all_up.has_spares_for(zone) {
    moves_loads_whole(between.layouts[zone], between.all_up)
  }

  loads_still_move_whole(during.layouts[zone], during.all_up, between.layouts[zone], between.all_up)
}

// At any count and either moment, with that zone lost or with none, no machine has two copies of a
// service that's one to a machine. `drawn` is the update's outages, or those between updates.
pub proof fn no_drawing_doubles_up(working: Working, during: Outages, drawn: Outages, lost: Size?) {
  require is_drawn_in_update(working, drawn) or are_drawn(working, during, drawn)
  require if lost is some(zone) { zone < working.plan.cluster.zones }
  claim every position, service in working.plan.requirements.services {
    if service.is_one_to_a_machine {
      every machine in drawn.layout_with(lost).machines {
        machine.replicas.count(it => it.service == position) <= 1
      }
    }
  }

  no_layout_doubles_up(working.plan, drawn.layout_with(lost), drawn.packing)
}

// The recommended count and any larger one keep enough up, in an update and between updates.
pub proof fn enough_stay_up_at_both_moments(working: Working, during: Outages, between: Outages) {
  require are_drawn(working, during, between) and during.cluster.size >= working.plan.cluster.size

  spec services = working.plan.requirements.services
  claim keeps_enough_up(during.all_up, services) and keeps_enough_up(between.all_up, services)

  keeps_as_many_up(during.all_up, between.all_up, services)
}

// No layouts of the plan's copies keep up more than the page calls possible in their zones.
pub proof fn asks_no_more_than_is_possible(plan: Plan, outages: Outages) {
  require outages.packing == plan.packing
  require keeps_up_as_asked(outages.all_up, plan.requirements.services)
  claim every service in plan.requirements.services {
    service.must_stay_up <= service.most_staying(outages.cluster.zones_in_use())
  }

  prove every position, service in plan.requirements.services {
    service.must_stay_up <= service.most_staying(outages.cluster.zones_in_use())
  } by {
    runs_no_more_than_its_copies(plan, outages.all_up, position)
    no_layout_keeps_more_up(outages.all_up, position, service, service.must_stay_up)
  }
}
