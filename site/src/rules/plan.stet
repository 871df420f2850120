// The recommended count for one size of machine, with the packing that backs it.
import json { Json }
import ../search/search
import ./cluster { Cluster, Zones, smallest_for }
import ./layout { Arrangement, Layout, arrange_as_packed, is_arrangement_of, is_layout_of }
import ./machine { Machine, replicas_on, solitary_copies_in }
import ./order { Ranking }
import ./packing { Packing }
import ./resources { Overhead, Percent, Resources }
import ./spread { keep_apart, make_do }
import ./uptime { keeps_as_many_up, keeps_enough_up, own_copies_in }
import ./workload { Replica, Service, are_copies_of, max_services }

part proofs/plan

pub data Requirements {
  services: List<Service>,
  overhead: Overhead,
  surge: Percent,
  zones: Zones,
  has_even_zones: Bool,
} where services.size <= max_services

pub Requirements is Json

pub fn Requirements.has_setting(self) -> Bool { @services.any(service => service.has_setting()) }

// `packing` is of the busiest moment, when every service is being updated. It ignores the settings
// that keep copies apart, as does `for_room`, which is the count for it. `cluster` is the count
// that's recommended, and if any setting is on, `spread` is the arrangement that backs it.
pub type Plan {
  pub readonly requirements: Requirements,
  pub readonly size: Resources,
  pub readonly packing: Packing,
  pub readonly for_room: Cluster,
  pub readonly cluster: Cluster,
  pub readonly spread: Arrangement?,
}
  claim @packing.room == @requirements.overhead.room_in(@size)
  claim are_copies_of(replicas_on(@packing.machines), @requirements.services, @requirements.surge)
  claim @for_room == cluster_for(@packing.machines.size, @requirements)

  // The count has room for the packing, even with any one zone lost.
  claim @for_room.zones == @requirements.zones and @for_room.size >= @packing.machines.size
  claim if @for_room.zones > 1 {
    every zone in 0..@for_room.zones { @for_room.survivors(zone) >= @packing.machines.size }
  }

  // Unless the zones are kept even, no smaller count would do for this packing.
  claim if @for_room.zones > 1 and not @requirements.has_even_zones {
    every size in 0..@for_room.size {
      Cluster { ..@for_room, size }.survivors(0) < @packing.machines.size
    }
  }

  // If they are, the count is the least that's even and would do.
  claim if @for_room.zones > 1 and @requirements.has_even_zones {
    @for_room.size % @for_room.zones == 0 and every size in 0..@for_room.size {
      size % @for_room.zones != 0
        or Cluster { ..@for_room, size }.survivors(0) < @packing.machines.size
    }
  }

  claim if @for_room.zones == 1 { @for_room.size == @packing.machines.size }

  // Only a setting adds to that count. It takes no machine away, and leaves even zones even.
  claim (@spread is not none) == @requirements.has_setting()
  claim if @spread is none { @cluster == @for_room }
  claim @cluster.zones == @for_room.zones and @cluster.size >= @for_room.size
  claim if @requirements.has_even_zones { @cluster.size % @cluster.zones == 0 }
  claim if @spread is some(spread) {
    is_arrangement_of(spread, @packing, @cluster)
      and spread.places_every_copy()
      and keeps_enough_up(spread.all_up, @requirements.services)
  }

// `too_large` has the services of which even one copy doesn't fit on a machine.
pub type Outcome = planned(Plan) | too_large(List<Service>)

// Whether the outcome is a plan for just these requirements on just this size, or else names
// exactly the services that don't fit on it.
pub spec fn is_outcome_for(outcome: Outcome, requirements: Requirements, size: Resources) -> Bool {
  usable = requirements.overhead.room_in(size)
  misfits =
    requirements.services.filter(it => it.need.cpu > usable.cpu or it.need.memory > usable.memory)
  match outcome {
    :planned(plan) => misfits.is_empty() and plan.requirements == requirements and plan.size == size
    :too_large(named) => not misfits.is_empty() and named == misfits
  }
}

pub fn recommend(requirements: Requirements, size: Resources) -> Outcome {
  claim is_outcome_for(result, requirements, size)

  room = requirements.overhead.room_in(size)
  too_large = requirements.services.filter(service => not service.need.fits_in(room))
  if not too_large.is_empty() { return :too_large(too_large) }

  var copies = workload.replicas(requirements.services, requirements.surge)
  Ranking(requirements.services).sort(edit copies)
  packed = pack_tightly(copies, room)
  for_room = cluster_for(packed.machines.size, requirements)
  apart = if requirements.has_setting() {
    some(keep_apart(packed, requirements.services, for_room, requirements.has_even_zones))
  } else {
    none
  }

  cluster = apart?.all_up.cluster else for_room
  :planned(Plan { requirements, size, packing: packed, for_room, cluster, spread: apart })
}

// The machines of the recommended count during an update, with every zone up. Spare ones may be
// left off the end.
pub fn Plan.machines(self) -> [Machine] {
  if @spread is some(spread) { spread.all_up.machines } else { @packing.machines }
}

// The recommended count's arrangement for an update, with spare machines added if `size` is larger.
pub fn Plan.arrange_as_recommended(self, size: Size) -> Arrangement {
  proved require size >= @cluster.size
  claim is_arrangement_of(result, @packing, Cluster { ..@cluster, size })
  claim result.places_every_copy() and keeps_enough_up(result.all_up, @requirements.services)
  claim result.all_up.machines[..@machines().size] == @machines()
  claim every spare in result.all_up.machines[@machines().size..] { spare.replicas.is_empty() }

  if @spread is some(spread) {
    grown = spread.grown(@packing, size)
    proof keeps_as_many_up(spread.all_up, grown.all_up, @requirements.services)
    return grown
  }

  // With no setting on, a larger count has no fewer machines left by any zone's loss.
  cluster = Cluster { ..@cluster, size }
  prove if cluster.zones > 1 {
    every zone in 0..cluster.zones { cluster.survivors(zone) >= @packing.machines.size }
  }

  arrange_as_packed(@packing, cluster)
}

// The best that's found on a count that may be too small. `packing` is of the plan's copies, with
// or without the extra ones.
pub fn Plan.arrange_on_fewer(self, packing: Packing, size: Size) -> Arrangement {
  proved require every replica in replicas_on(packing.machines) {
    replicas_on(@packing.machines).has(replica)
  }

  claim is_arrangement_of(result, packing, Cluster { ..@cluster, size })

  cluster = Cluster { ..@cluster, size }
  if @spread is none { return arrange_as_packed(packing, cluster) }
  make_do(packing, @requirements.services, cluster)
}

pub fn pack_tightly(replicas: [Replica], room: Resources) -> Packing {
  proved require every replica in replicas { replica.need.fits_in(room) }
  claim result.room == room and is_permutation(replicas_on(result.machines), replicas)

  proposal = search.propose(replicas, room)
  packing.pack(replicas, room, proposal.homes, weighings: proposal.weighings)
}

fn cluster_for(needed: Size, requirements: Requirements) -> Cluster {
  smallest = smallest_for(needed, requirements.zones)
  if requirements.has_even_zones { smallest.evened() } else { smallest }
}
