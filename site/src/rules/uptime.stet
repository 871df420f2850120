// How many of each service's copies stay up at the instant that a zone is lost.
import ./layout { Layout }
import ./machine { replicas_on }
import ./workload { Replica, Service, max_services }

part proofs/uptime

pub spec fn own_copies_in(replicas: [Replica], service: Int) -> Int {
  replicas.count(it => it.service == service and not it.is_extra)
}

// The service's own copies that were already running outside the zone.
pub spec fn staying_up(all_up: Layout, service: Int, zone: Size) -> Int {
  staying_among(all_up, service, zone, all_up.machines.size)
}

// The same, on the machines before position `end`.
spec fn staying_among(all_up: Layout, service: Int, zone: Size, end: Size) -> Int {
  require end <= all_up.machines.size
  claim result >= 0

  if end == 0 { return 0 }
  earlier = staying_among(all_up, service, zone, end - 1)
  if all_up.cluster.zone_of(end - 1) == zone { return earlier }
  earlier + own_copies_in(all_up.machines[end - 1].replicas, service)
}

// How many stay up when the zone is lost, by the service's position.
pub fn count_staying(all_up: Layout, zone: Size) -> List<Int> {
  claim result.size == max_services
  claim every service, count in result { count == staying_up(all_up, service, zone) }

  var counts = List.filled(max_services, 0)
  for position, machine in all_up.machines {
    if all_up.cluster.zone_of(position) != zone { add_own(edit counts, machine.replicas) }
  }

  counts
}

fn add_own(edit counts: List<Int>, replicas: [Replica]) {
  claim counts.size == old counts.size
  claim every service, count in counts {
    count == (old counts)[service] + own_copies_in(replicas, service)
  }

  for replica in replicas {
    if not replica.is_extra { counts[replica.service] += 1 }
  }
}

// Whether the zone's loss leaves any service with fewer copies up than was asked.
pub fn leaves_too_few_up(all_up: Layout, services: [Service], zone: Size) -> Bool {
  require services.size <= max_services
  claim result == any position, service in services {
    staying_up(all_up, position, zone) < service.must_stay_up
  }

  counts = count_staying(all_up, zone)
  for position, service in services {
    if service.is_short_with(counts[position]) { return true }
  }

  false
}

// How many stay up whichever zone is lost, by the service's position.
pub fn fewest_staying(all_up: Layout) -> List<Int> {
  claim result.size == max_services
  claim every service, count in result {
    (every zone in 0..all_up.cluster.zones { count <= staying_up(all_up, service, zone) })
      and any zone in 0..all_up.cluster.zones { count == staying_up(all_up, service, zone) }
  }

  var fewest = count_staying(all_up, 0)
  for zone in 1..all_up.cluster.zones {
    counts = count_staying(all_up, zone)
    fewest = List.filled_by(max_services, service => min(fewest[service], counts[service]))
  }

  fewest
}

// Whether each service keeps as many up as was asked, or else the most that's possible.
pub spec fn keeps_enough_up(all_up: Layout, services: [Service]) -> Bool {
  every position, service in services {
    every zone in 0..all_up.cluster.zones {
      staying_up(all_up, position, zone) >= service.kept_up(all_up.cluster.zones)
    }
  }
}
