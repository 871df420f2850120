// Whether a count of machines is resilient, and if it isn't, whether any layout could make it so.
import ./fitting { Resilience, machines_needed, resilience_of }
import ./layout { Layout, Outages }
import ./plan { Plan }
import ./uptime { fewest_staying, staying_up }
import ./workload { Service, asking_too_much, max_services }

// A service that has only `staying` copies up when its worst zone is lost, and was asked for more.
pub data Shortfall { service: Service, staying: Int }

// `not_shown` means that this layout fails, but another one might not.
pub type Standing = resilient | not_shown | impossible

pub data Judgment { standing: Standing, fitting: Resilience, shortfalls: List<Shortfall> }

// A count is judged by what's drawn for the busiest moment, when every service is being updated.
pub fn judge(plan: Plan, drawn: Outages) -> Judgment {
  spec wanted = plan.requirements.services
  claim (result.standing == :resilient)
    == (drawn.all_fit() and keeps_up_as_asked(drawn.all_up, wanted))

  claim result.fitting == resilience_of(drawn)
  claim result.shortfalls == shortfalls_in(drawn.all_up, wanted)
  claim if result.standing == :impossible {
    (any zone in 0..drawn.cluster.zones {
      drawn.cluster.survivors(zone) < machines_needed(drawn.packing)
    })
      or any service in wanted {
        service.must_stay_up > service.most_staying(drawn.cluster.zones_in_use())
      }
  }

  services = plan.requirements.services
  fitting = resilience_of(drawn)
  shortfalls = shortfalls_in(drawn.all_up, services)
  standing: Standing = if fitting.worst == :fits and shortfalls.is_empty() {
    :resilient
  } else if fitting.worst == :cannot_fit
      or not asking_too_much(services, drawn.cluster.zones_in_use()).is_empty() {
    :impossible
  } else {
    :not_shown
  }

  Judgment { standing, fitting, shortfalls }
}

pub spec fn keeps_up_as_asked(all_up: Layout, services: [Service]) -> Bool {
  every position, service in services {
    every zone in 0..all_up.cluster.zones {
      staying_up(all_up, position, zone) >= service.must_stay_up
    }
  }
}

fn shortfalls_in(all_up: Layout, services: [Service]) -> List<Shortfall> {
  proved require services.size <= max_services
  claim result.is_empty() == keeps_up_as_asked(all_up, services)

  // Every service that has too few staying up is named.
  claim every position, service in services {
    every zone in 0..all_up.cluster.zones {
      staying_up(all_up, position, zone) >= service.must_stay_up
        or result.any(it => it.service == service)
    }
  }

  claim every shortfall in result { shortfall.staying < shortfall.service.must_stay_up }

  staying = fewest_staying(all_up)
  var found = List<Shortfall>()
  for position, service in services {
    if service.is_short_with(staying[position]) {
      found.push(Shortfall { service, staying: staying[position] })
    }
  }

  found
}
