// The promises under "Updates, and counts that are too small" in README.md.
import ../judgment { judge }
import ../layout { Outages, a_loss_makes_no_room, is_without_extras, own_left_out }
import ../machine { replicas_on }
import ../moments { baseline_outages }
import ../plan { own_copies_are_placed_or_left_out }
import ../uptime { own_copies_in }
import ../working { Working }
import ./drawn { are_drawn, is_drawn_in_update }

// On any count that's called resilient, and at the recommended count or above, starting an update
// only adds extra copies to each machine, with that zone lost or with none. They all find room,
// unless the only zone is lost.
pub proof fn an_update_moves_no_own_copy(
  working: Working,
  during: Outages,
  between: Outages,
  lost: Size?,
) {
  require are_drawn(working, during, between)
  require if lost is some(zone) { zone < working.plan.cluster.zones }
  require during.cluster.size >= working.plan.cluster.size
    or judge(working.plan, during).standing == :resilient

  claim is_without_extras(between.layout_with(lost), during.layout_with(lost))
  claim if lost is none or working.plan.cluster.zones > 1 {
    during.layout_with(lost).waiting.is_empty()
  }
}

// With all zones up, an update leaves out no more own copies than the same count does between them.
pub proof fn an_update_leaves_out_no_more_own_copies(
  working: Working,
  during: Outages,
  between: Outages,
) {
  require are_drawn(working, during, between)
  claim own_left_out(during.all_up) <= own_left_out(between.all_up)
}

// Putting own copies first changes no drawing that has a place for every copy without it.
pub proof fn what_fits_is_not_rearranged(working: Working, during: Outages, lost: Size?) {
  require is_drawn_in_update(working, during)
  require if lost is some(zone) { zone < working.plan.cluster.zones }
  require baseline_outages(working.plan, during.cluster.size) returns _

  spec baseline = baseline_outages(working.plan, during.cluster.size)
  spec plain = baseline.layout_with(lost)
  claim if plain.waiting.is_empty() { during.layout_with(lost) == plain }

  if lost is some(zone) {
    a_loss_makes_no_room(plain, baseline.all_up, baseline.packing, zone)
  }
}

// Only the update is said to wait exactly when some copy is left out, and every service has all of
// its own on machines. Such a count isn't resilient.
pub proof fn only_the_update_waits(working: Working, during: Outages, lost: Size?) {
  require is_drawn_in_update(working, during)
  require if lost is some(zone) { zone < working.plan.cluster.zones }

  spec drawn = during.layout_with(lost)
  claim drawn.only_delays_the_update()
    == (not drawn.waiting.is_empty()
      and every position, service in working.plan.requirements.services {
        own_copies_in(replicas_on(drawn.machines), position) == service.copies
      })

  claim if drawn.only_delays_the_update() { not during.all_fit() }

  a_loss_makes_no_room(during.layouts[0], during.all_up, during.packing, 0)
  own_copies_are_placed_or_left_out(working.plan, drawn)
}
