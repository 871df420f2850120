// The services that a cluster runs, and the copies of them that need a machine.
import json { Json }
import ./cluster { Zones }
import ./resources { Need, Percent }

pub const max_services = 12
pub const max_copies = 500

pub type Copies = Int where 1 <= it <= max_copies
pub type Staying = Int where 0 <= it <= max_copies

// A service that `surges` is updated by starting new copies before its old ones stop. At the
// instant that any one zone is lost, `must_stay_up` of its own copies have to be running still.
pub data Service {
  key id: Int,
  name: Text,
  copies: Copies,
  need: Need,
  surges: Bool = true,
  must_stay_up: Staying = 0,
  is_one_to_a_machine: Bool = false,
}

pub Service is Json

// One whole copy. `service` is its service's row, counted from 0, and an extra copy is one that
// only runs during a rolling update. A solitary one is of a service that's one to a machine.
pub data Replica { service: Size, need: Need, is_extra: Bool, is_solitary: Bool = false }

// How many more copies run during a rolling update. Part of a copy counts as a whole one.
pub fn Service.extra_copies(self, surge: Percent) -> Size {
  claim if @surges { (result - 1) * 100 < @copies * surge <= result * 100 } else { result == 0 }

  if @surges { (@copies * surge).ceil_div(100) } else { 0 }
}

pub fn Service.has_setting(self) -> Bool { @must_stay_up > 0 or @is_one_to_a_machine }

// Whether `staying` copies up are fewer than were asked for.
pub fn Service.is_short_with(self, staying: Int) -> Bool { staying < @must_stay_up }

// The most that can stay up whichever zone is lost: the copies less a zone's share, rounded up.
pub fn Service.most_staying(self, zones: Zones) -> Size {
  claim (@copies - result - 1) * zones < @copies <= (@copies - result) * zones

  @copies - @copies.ceil_div(zones)
}

// The services that are asked to keep more up than any layout in so many zones could.
pub fn asking_too_much(services: [Service], zones: Zones) -> List<Service> {
  claim result == services.filter(it => it.must_stay_up > it.most_staying(zones))

  services.filter(service => service.must_stay_up > service.most_staying(zones))
}

// How many a plan keeps up. That's what was asked for, or else the most that's possible.
pub fn Service.kept_up(self, zones: Zones) -> Size { min(@must_stay_up, @most_staying(zones)) }

// How many of the zones have to have a machine, for that many to stay up.
pub fn Service.zones_needed(self, zones: Zones) -> Size {
  @copies.ceil_div(@copies - @kept_up(zones))
}

// One copy's need for each service.
pub fn needs_of(services: [Service]) -> List<Need> { services.map(service => service.need) }

// All the copies that run while every service is being updated. With a surge of 0, they're just
// the services' own.
pub fn replicas(services: [Service], surge: Percent) -> List<Replica> {
  claim are_copies_of(result, services, surge)

  var all = List<Replica>()
  for position, service in services {
    invariant are_copies_of(all, services[..position], surge)

    own = Replica {
      service: position,
      need: service.need,
      is_extra: false,
      is_solitary: service.is_one_to_a_machine,
    }

    all.append(List.filled(service.copies, own))
    all.append(List.filled(service.extra_copies(surge), Replica { ..own, is_extra: true }))
  }

  all
}

// Whether `all` has the right number of copies of each service, at its full need, and no others.
pub spec fn are_copies_of(all: [Replica], services: [Service], surge: Percent) -> Bool {
  (every replica in all {
    replica.service < services.size
      and replica.need == services[replica.service].need
      and replica.is_solitary == services[replica.service].is_one_to_a_machine
  })
    and every i in 0..services.size {
      all.count(it => it.service == i and not it.is_extra) == services[i].copies
        and all.count(it => it.service == i and it.is_extra) == services[i].extra_copies(surge)
    }
}
