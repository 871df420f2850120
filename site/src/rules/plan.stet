// The recommended count for one size of machine, with the packing that backs it.
import json { Json }
import ../search/search
import ./cluster { Cluster, Zones, smallest_for }
import ./layout { lose_each_zone }
import ./machine { replicas_on }
import ./packing { Packing }
import ./resources { Overhead, Percent, Resources }
import ./workload { Replica, Service, are_copies_of, max_services }

pub data Requirements {
  services: List<Service>,
  overhead: Overhead,
  surge: Percent,
  zones: Zones,
  has_even_zones: Bool,
} where services.size <= max_services

pub Requirements is Json

// `packing` is of the busiest moment, when every service is being updated.
pub type Plan {
  pub readonly requirements: Requirements,
  pub readonly size: Resources,
  pub readonly packing: Packing,
  pub readonly cluster: Cluster,
}
  claim @packing.room == @requirements.overhead.room_in(@size)
  claim are_copies_of(replicas_on(@packing.machines), @requirements.services, @requirements.surge)
  claim @cluster == cluster_for(@packing.machines.size, @requirements)

  // The count has room for the packing, even with any one zone lost.
  claim @cluster.zones == @requirements.zones and @cluster.size >= @packing.machines.size
  claim if @cluster.zones > 1 {
    every zone in 0..@cluster.zones { @cluster.survivors(zone) >= @packing.machines.size }
  }

  // Unless the zones are kept even, no smaller count would do for this packing.
  claim if @cluster.zones > 1 and not @requirements.has_even_zones {
    every size in 0..@cluster.size {
      Cluster { ..@cluster, size }.survivors(0) < @packing.machines.size
    }
  }

  // If they are, the count is the least that's even and would do.
  claim if @cluster.zones > 1 and @requirements.has_even_zones {
    @cluster.size % @cluster.zones == 0 and every size in 0..@cluster.size {
      size % @cluster.zones != 0
        or Cluster { ..@cluster, size }.survivors(0) < @packing.machines.size
    }
  }

  claim if @cluster.zones == 1 { @cluster.size == @packing.machines.size }

// `too_large` has the services of which even one copy doesn't fit on a machine.
pub type Outcome = planned(Plan) | too_large(List<Service>)

// Whether the outcome is a plan for just these requirements on just this size, or else names
// exactly the services that don't fit on it.
pub spec fn is_outcome_for(outcome: Outcome, requirements: Requirements, size: Resources) -> Bool {
  usable = requirements.overhead.room_in(size)
  misfits =
    requirements.services.filter(it => it.need.cpu > usable.cpu or it.need.memory > usable.memory)
  match outcome {
    :planned(plan) => misfits.is_empty() and plan.requirements == requirements and plan.size == size
    :too_large(named) => not misfits.is_empty() and named == misfits
  }
}

pub fn recommend(requirements: Requirements, size: Resources) -> Outcome {
  claim is_outcome_for(result, requirements, size)

  room = requirements.overhead.room_in(size)
  too_large = requirements.services.filter(service => not service.need.fits_in(room))
  if not too_large.is_empty() { return :too_large(too_large) }

  packed = pack_tightly(workload.replicas(requirements.services, requirements.surge), room)
  cluster = cluster_for(packed.machines.size, requirements)
  :planned(Plan { requirements, size, packing: packed, cluster })
}

pub fn pack_tightly(replicas: [Replica], room: Resources) -> Packing {
  proved require every replica in replicas { replica.need.fits_in(room) }
  claim result.room == room and is_permutation(replicas_on(result.machines), replicas)

  proposal = search.propose(replicas, room)
  packing.pack(replicas, room, proposal.homes, weighings: proposal.weighings)
}

fn cluster_for(needed: Size, requirements: Requirements) -> Cluster {
  smallest = smallest_for(needed, requirements.zones)
  if requirements.has_even_zones { smallest.evened() } else { smallest }
}

// The recommended count passes the same test of resilience that the page puts any count to.
pub proof fn plans_are_resilient(plan: Plan) {
  claim if plan.cluster.zones > 1 { lose_each_zone(plan.packing, plan.cluster).all_fit() }
}

// The verdict gives a single zone as its only reason for "Not resilient".
pub proof fn one_zone_is_never_resilient(packing: Packing, size: Size) {
  require not packing.machines.is_empty()
  claim not lose_each_zone(packing, Cluster { zones: 1, size }).all_fit()

  lost = lose_each_zone(packing, Cluster { zones: 1, size }).layouts[0]
  prove replicas_on(lost.machines).is_empty()
}
