// The lemmas about how many copies can stay up.
part of uptime

// It holds for another layout that has the same own copies on those machines, and perhaps has more
// machines.
pub proof fn keeps_as_many_up(known: Layout, other: Layout, services: [Service]) {
  require keeps_enough_up(known, services)
  require known.cluster.zones == other.cluster.zones and known.machines.size <= other.machines.size
  require every position, machine in known.machines {
    other.machines[position].replicas == machine.replicas
      or other.machines[position].replicas == machine.replicas.filter(it => not it.is_extra)
  }

  claim keeps_enough_up(other, services)

  prove every service in 0..services.size {
    every zone in 0..known.cluster.zones {
      staying_up(other, service, zone) >= staying_up(known, service, zone)
    }
  }
}

// What stays up, added over the loss of each of the first `zones` zones.
spec fn staying_in_turn(all_up: Layout, service: Int, zones: Size, end: Size) -> Int {
  require end <= all_up.machines.size

  if zones == 0 { return 0 }
  staying_in_turn(all_up, service, zones - 1, end) + staying_among(all_up, service, zones - 1, end)
}

// One more machine's copies stay up for the loss of each zone but its own.
proof fn count_one_more(all_up: Layout, service: Int, zones: Size, end: Size) {
  require 0 < end <= all_up.machines.size

  spec own = own_copies_in(all_up.machines[end - 1].replicas, service)
  claim staying_in_turn(all_up, service, zones, end)
    == staying_in_turn(all_up, service, zones, end - 1)
      + zones * own
      - (if all_up.cluster.zone_of(end - 1) < zones { own } else { 0 })

  if zones > 0 { count_one_more(all_up, service, zones - 1, end) }
}

proof fn none_stay_on_no_machines(all_up: Layout, service: Int, zones: Size) {
  claim staying_in_turn(all_up, service, zones, 0) == 0

  if zones > 0 { none_stay_on_no_machines(all_up, service, zones - 1) }
}

// So each copy is lost with just one of the zones that have machines.
proof fn each_copy_is_lost_once(all_up: Layout, service: Int, end: Size) {
  require end <= all_up.machines.size

  spec zones = all_up.cluster.zones_in_use()
  claim staying_in_turn(all_up, service, zones, end)
    == (zones - 1) * own_copies_in(replicas_on(all_up.machines[..end]), service)

  if end == 0 {
    none_stay_on_no_machines(all_up, service, zones)
  } else {
    each_copy_is_lost_once(all_up, service, end - 1)
    count_one_more(all_up, service, zones, end)
  }
}

proof fn at_least_each_time(all_up: Layout, service: Int, zones: Size, fewest: Int) {
  require every zone in 0..zones { staying_up(all_up, service, zone) >= fewest }
  claim staying_in_turn(all_up, service, zones, all_up.machines.size) >= zones * fewest

  if zones > 0 { at_least_each_time(all_up, service, zones - 1, fewest) }
}

// However a service's copies are laid out, no more can stay up than the page calls possible.
pub proof fn no_layout_keeps_more_up(all_up: Layout, position: Int, service: Service, fewest: Int) {
  require own_copies_in(replicas_on(all_up.machines), position) <= service.copies
  require every zone in 0..all_up.cluster.zones { staying_up(all_up, position, zone) >= fewest }
  claim fewest <= service.most_staying(all_up.cluster.zones_in_use())

  zones = all_up.cluster.zones_in_use()
  each_copy_is_lost_once(all_up, position, all_up.machines.size)
  at_least_each_time(all_up, position, zones, fewest)
}
