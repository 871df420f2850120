// The way from a plan to a drawing. The page calls `outages_in_update` and `outages_between`, and
// each goes by the same stages:
//
// 1. A Packing puts whole copies on machines, and knows nothing of zones.
// 2. The plan makes an Arrangement of it on the count that's drawn, with every zone up.
// 3. `lose_each_zone` makes the Outages of that, which have a Layout for each of the drawing's
//    tabs.
import ./cluster { Cluster }
import ./judgment { judge }
import ./layout {
  Arrangement, Outages, a_loss_makes_no_room, is_layout_of, is_without_extras,
  loads_still_move_whole, moves_loads_whole, own_left_out, restarts_own_first, starts_own_first,
  uses_spares,
}
import ./machine { replicas_on, solitary_copies_in }
import ./plan { Plan }
import ./uptime { keeps_as_many_up, keeps_enough_up, own_copies_in }
import ./working { Working }

// What happens on `size` machines while every service is being updated. At a count that's too
// small, the extra copies are the first to be left out.
pub fn outages_in_update(working: Working, size: Size) -> Outages {
  claim result.packing == working.plan.packing and uses_spares(result)
  claim result.cluster == Cluster { ..working.plan.cluster, size }
  claim if size >= working.plan.cluster.size { result == baseline_outages(working.plan, size) }
  claim starts_own_first(result.all_up)
  claim every layout in result.layouts { restarts_own_first(layout, result.all_up) }
  claim if size < working.plan.cluster.size
      and working.plan.arrange_on_fewer(working.own_packing, size) returns between {
    own_left_out(result.all_up) <= own_left_out(between.all_up)
  }

  claim if size < working.plan.cluster.size and baseline_outages(working.plan, size) returns plain {
    if plain.all_up.waiting.is_empty() { result == plain.restarting_own_first() }
  }

  plan = working.plan
  if size >= plan.cluster.size {
    return plan.arrange_as_recommended(size).lose_each_zone(plan.packing)
  }

  // If the update's packing leaves own copies out, they go where they are between updates.
  var arrangement = plan.arrange_on_fewer(plan.packing, size)
  if arrangement.all_up.waiting.any(it => not it.is_extra) {
    between = plan.arrange_on_fewer(working.own_packing, size).all_up
    arrangement = Arrangement { all_up: between.with_extras(plan.packing) }
  }

  arrangement.lose_each_zone(plan.packing).restarting_own_first()
}

// What happens between updates, given what happens `during` one. A count that's enough leaves room
// for the extra copies then too. Any other is packed as tightly as it can be.
pub fn outages_between(working: Working, during: Outages) -> Outages {
  require during.packing == working.plan.packing
  require during.cluster.zones == working.plan.cluster.zones
  require if during.cluster.size >= working.plan.cluster.size { during.places_every_copy() }

  spec own = working.own_packing
  claim result.cluster == during.cluster and result.packing == own
  claim if is_enough(working.plan, during) {
    during.all_up.waiting.is_empty() and result == during.without_extras(own)
  } else {
    result == working.plan.arrange_on_fewer(own, during.cluster.size).lose_each_zone(own)
      and uses_spares(result)
  }

  if not is_enough(working.plan, during) {
    arrangement = working.plan.arrange_on_fewer(working.own_packing, during.cluster.size)
    return arrangement.lose_each_zone(working.own_packing)
  }

  proof a_loss_makes_no_room(during.layouts[0], during.all_up, during.packing, 0)
  during.without_extras(working.own_packing)
}

// The recommended count is enough even if it isn't resilient, as with one zone.
fn is_enough(plan: Plan, during: Outages) -> Bool {
  during.cluster.size >= plan.cluster.size or judge(plan, during).standing == :resilient
}

// What an update would look like if extra copies were treated like any others. The page never calls
// this. Claims and tests compare `outages_in_update` with it, to see what putting own copies first
// has changed, so don't have either one call the other.
pub fn baseline_outages(plan: Plan, size: Size) -> Outages {
  claim result.packing == plan.packing and result.cluster == Cluster { ..plan.cluster, size }
  claim uses_spares(result)

  // The recommended count and any larger one have a place for every copy, and keep enough up.
  claim if size >= plan.cluster.size {
    result.places_every_copy() and keeps_enough_up(result.all_up, plan.requirements.services)
  }

  if size >= plan.cluster.size {
    return plan.arrange_as_recommended(size).lose_each_zone(plan.packing)
  }

  plan.arrange_on_fewer(plan.packing, size).lose_each_zone(plan.packing)
}

// The recommended count and any larger one keep enough up, in an update and between updates.
pub proof fn enough_stay_up_at_both_moments(working: Working, size: Size) {
  require size >= working.plan.cluster.size
  require outages_in_update(working, size) returns _
  require outages_between(working, outages_in_update(working, size)) returns _

  spec during = outages_in_update(working, size)
  spec before = outages_between(working, during)
  spec services = working.plan.requirements.services
  claim keeps_enough_up(during.all_up, services) and keeps_enough_up(before.all_up, services)

  keeps_as_many_up(during.all_up, before.all_up, services)
}

// With all zones up, an update leaves out no more own copies than the same count does between them.
pub proof fn an_update_leaves_out_no_more_own_copies(working: Working, size: Size) {
  require outages_in_update(working, size) returns _
  require outages_between(working, outages_in_update(working, size)) returns _

  spec during = outages_in_update(working, size)
  claim own_left_out(during.all_up) <= own_left_out(outages_between(working, during).all_up)
}

// Putting own copies first changes no drawing that has a place for every copy without it.
pub proof fn what_fits_is_not_rearranged(working: Working, size: Size, lost: Size?) {
  require if lost is some(zone) { zone < working.plan.cluster.zones }
  require baseline_outages(working.plan, size) returns _
    and outages_in_update(working, size) returns _

  spec plain = baseline_outages(working.plan, size).layout_with(lost)
  claim if plain.waiting.is_empty() { outages_in_update(working, size).layout_with(lost) == plain }

  outages = baseline_outages(working.plan, size)
  if lost is some(zone) {
    a_loss_makes_no_room(plain, outages.all_up, outages.packing, zone)
  }
}

// Only the update is said to wait exactly when some copy is left out, and every service has all of
// its own on machines. Such a count isn't resilient.
pub proof fn only_the_update_waits(working: Working, size: Size, lost: Size?) {
  require if lost is some(zone) { zone < working.plan.cluster.zones }
  require outages_in_update(working, size) returns _

  spec drawn = outages_in_update(working, size).layout_with(lost)
  claim drawn.only_delays_the_update()
    == (not drawn.waiting.is_empty()
      and every position, service in working.plan.requirements.services {
        own_copies_in(replicas_on(drawn.machines), position) == service.copies
      })

  claim if drawn.only_delays_the_update() { not outages_in_update(working, size).all_fit() }

  outages = outages_in_update(working, size)
  a_loss_makes_no_room(outages.layouts[0], outages.all_up, outages.packing, 0)
  prove is_layout_of(drawn, working.plan.packing)
  prove every position, service in working.plan.requirements.services {
    own_copies_in(replicas_on(drawn.machines), position) + own_copies_in(drawn.waiting, position)
      == service.copies
  }

  prove every replica in drawn.waiting { replica.service < working.plan.requirements.services.size }
  if drawn.waiting.first_where(it => not it.is_extra) is some(own) {
    prove own_copies_in(drawn.waiting, own.service) > 0
    prove own_copies_in(replicas_on(drawn.machines), own.service)
      < working.plan.requirements.services[own.service].copies
  }
}

// On any count that's called resilient, and at the recommended count or above, starting an update
// only adds extra copies to each machine, with that zone lost or with none. They all find room,
// unless the only zone is lost.
pub proof fn an_update_moves_no_own_copy(working: Working, size: Size, lost: Size?) {
  require if lost is some(zone) { zone < working.plan.cluster.zones }
  require outages_in_update(working, size) returns _
  require outages_between(working, outages_in_update(working, size)) returns _
  require size >= working.plan.cluster.size
    or judge(working.plan, outages_in_update(working, size)).standing == :resilient

  spec before = outages_between(working, outages_in_update(working, size)).layout_with(lost)
  spec during = outages_in_update(working, size).layout_with(lost)
  claim is_without_extras(before, during)
  claim if lost is none or working.plan.cluster.zones > 1 { during.waiting.is_empty() }
}

// If the update has enough spare machines, a lost zone's loads move whole between updates too.
pub proof fn spares_take_whole_loads(working: Working, size: Size, zone: Size) {
  require zone < working.plan.cluster.zones
  require outages_in_update(working, size) returns _
  require outages_between(working, outages_in_update(working, size)) returns _
  require is_enough(working.plan, outages_in_update(working, size))

  spec during = outages_in_update(working, size)
  spec before = outages_between(working, during)
  claim if during.all_up.has_spares_for(zone) {
    moves_loads_whole(before.layouts[zone], before.all_up)
  }

  loads_still_move_whole(during.layouts[zone], during.all_up, before.layouts[zone], before.all_up)
}

// At any count and either moment, with that zone lost or with none, no machine has two copies of a
// service that's one to a machine.
pub proof fn no_drawing_doubles_up(working: Working, size: Size, is_updating: Bool, lost: Size?) {
  require if lost is some(zone) { zone < working.plan.cluster.zones }
  require outages_in_update(working, size) returns _
  require is_updating or outages_between(working, outages_in_update(working, size)) returns _

  spec during = outages_in_update(working, size)
  spec outages = if is_updating { during } else { outages_between(working, during) }
  spec drawn = outages.layout_with(lost)
  claim every position, service in working.plan.requirements.services {
    if service.is_one_to_a_machine {
      every machine in drawn.machines { machine.replicas.count(it => it.service == position) <= 1 }
    }
  }

  services = working.plan.requirements.services
  packing = outages.packing
  prove is_layout_of(drawn, packing)
  prove every replica in replicas_on(drawn.machines) { replicas_on(packing.machines).has(replica) }
  prove every replica in replicas_on(packing.machines) {
    replicas_on(working.plan.packing.machines).has(replica)
  }

  prove every replica in replicas_on(drawn.machines) {
    replicas_on(working.plan.packing.machines).has(replica)
  }

  // The plan's packing has only copies of these services, so the drawing has too.
  prove every replica in replicas_on(drawn.machines) {
    replica.service < services.size
      and replica.is_solitary == services[replica.service].is_one_to_a_machine
  }

  prove every machine in drawn.machines {
    every replica in machine.replicas {
      replica.service < services.size
        and replica.is_solitary == services[replica.service].is_one_to_a_machine
    }
  }

  // So counting such a service's copies is counting its solitary ones, which a layout limits.
  prove every position, service in services {
    every machine in drawn.machines {
      if service.is_one_to_a_machine {
        machine.replicas.count(it => it.service == position)
          == solitary_copies_in(machine.replicas, position)
      }
    }
  }
}
