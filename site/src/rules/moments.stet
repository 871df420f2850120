// The way from a plan to a drawing. The page calls `outages_in_update` and `outages_between`, and
// each goes by the same stages:
//
// 1. A Packing puts whole copies on machines, and knows nothing of zones.
// 2. The plan makes an Arrangement of it on the count that's drawn, with every zone up.
// 3. `lose_each_zone` makes the Outages of that, which have a Layout for each of the drawing's
//    tabs.
import ./cluster { Cluster }
import ./judgment { judge }
import ./layout {
  Arrangement, Outages, a_loss_makes_no_room, own_left_out, restarts_own_first, starts_own_first,
  uses_spares,
}
import ./plan { Plan }
import ./uptime { keeps_enough_up }
import ./working { Working }

// What happens on `size` machines while every service is being updated. At a count that's too
// small, the extra copies are the first to be left out.
pub fn outages_in_update(working: Working, size: Size) -> Outages {
  claim result.packing == working.plan.packing and uses_spares(result)
  claim result.cluster == Cluster { ..working.plan.cluster, size }

  // The recommended count and any larger one have a place for every copy, and keep enough up.
  claim if size >= working.plan.cluster.size {
    result.places_every_copy()
      and keeps_enough_up(result.all_up, working.plan.requirements.services)
  }

  claim if size >= working.plan.cluster.size {
    result.all_up == working.plan.arrange_as_recommended(size).all_up
      and result == baseline_outages(working.plan, size)
  }

  claim starts_own_first(result.all_up)
  claim every layout in result.layouts { restarts_own_first(layout, result.all_up) }
  claim if size < working.plan.cluster.size
      and working.plan.arrange_on_fewer(working.own_packing, size) returns between {
    own_left_out(result.all_up) <= own_left_out(between.all_up)
  }

  claim if size < working.plan.cluster.size and baseline_outages(working.plan, size) returns plain {
    if plain.all_up.waiting.is_empty() { result == plain.restarting_own_first() }
  }

  plan = working.plan
  if size >= plan.cluster.size {
    return plan.arrange_as_recommended(size).lose_each_zone(plan.packing)
  }

  // If the update's packing leaves own copies out, they go where they are between updates.
  var arrangement = plan.arrange_on_fewer(plan.packing, size)
  if arrangement.all_up.waiting.any(it => not it.is_extra) {
    between = plan.arrange_on_fewer(working.own_packing, size).all_up
    arrangement = Arrangement { all_up: between.with_extras(plan.packing) }
  }

  arrangement.lose_each_zone(plan.packing).restarting_own_first()
}

// What happens between updates, given what happens `during` one. A count that's enough leaves room
// for the extra copies then too. Any other is packed as tightly as it can be.
pub fn outages_between(working: Working, during: Outages) -> Outages {
  require during.packing == working.plan.packing
  require during.cluster.zones == working.plan.cluster.zones
  require if during.cluster.size >= working.plan.cluster.size { during.places_every_copy() }

  spec own = working.own_packing
  claim result.cluster == during.cluster and result.packing == own
  claim if is_enough(working.plan, during) {
    during.all_up.waiting.is_empty() and result == during.without_extras(own)
  } else {
    result == working.plan.arrange_on_fewer(own, during.cluster.size).lose_each_zone(own)
      and uses_spares(result)
  }

  if not is_enough(working.plan, during) {
    arrangement = working.plan.arrange_on_fewer(working.own_packing, during.cluster.size)
    return arrangement.lose_each_zone(working.own_packing)
  }

  proof a_loss_makes_no_room(during.layouts[0], during.all_up, during.packing, 0)
  during.without_extras(working.own_packing)
}

// The recommended count is enough even if it isn't resilient, as with one zone.
pub fn is_enough(plan: Plan, during: Outages) -> Bool {
  during.cluster.size >= plan.cluster.size or judge(plan, during).standing == :resilient
}

// What an update would look like if extra copies were treated like any others. The page never calls
// this. Claims and tests compare `outages_in_update` with it, to see what putting own copies first
// has changed, so don't have either one call the other.
pub fn baseline_outages(plan: Plan, size: Size) -> Outages {
  claim result.packing == plan.packing and result.cluster == Cluster { ..plan.cluster, size }
  claim uses_spares(result)

  if size >= plan.cluster.size {
    return plan.arrange_as_recommended(size).lose_each_zone(plan.packing)
  }

  plan.arrange_on_fewer(plan.packing, size).lose_each_zone(plan.packing)
}
