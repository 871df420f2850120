// Accounts for all of a machine's processors or memory, and all of a cluster's.
import ./cluster { Cluster }
import ./layout { Layout }
import ./machine { Machine }
import ./plan { Plan }
import ./resources { Need, Resource, Resources }
import ./stranding { reach }
import ./workload { needs_of }

// - `own` is used by the services' own copies, and `extra` by those that only run in an update.
// - `stranded` is out of reach because the other resource runs out first.
// - `offcut` is a gap that's smaller than any copy needs.
// - `free` is the rest of a working machine's gap, and `spare` is the room on an empty one.
// - `down` is the whole of a machine in the lost zone.
pub type Use = overhead | own | extra | stranded | offcut | free | spare | down

pub data Usage {
  overhead: Int = 0,
  own: Int = 0,
  extra: Int = 0,
  stranded: Int = 0,
  offcut: Int = 0,
  free: Int = 0,
  spare: Int = 0,
  down: Int = 0,
}

// The page reads each part through this.
pub fn Usage.of(self, use: Use) -> Int {
  claim if use == :stranded { result == @stranded }

  match use {
    :overhead => @overhead
    :own => @own
    :extra => @extra
    :stranded => @stranded
    :offcut => @offcut
    :free => @free
    :spare => @spare
    :down => @down
  }
}

pub spec fn Usage.total(self) -> Int {
  @overhead + @own + @extra + @stranded + @offcut + @free + @spare + @down
}

// What no further copies could use of the gap on a machine that's working, and not just spare.
spec fn unusable_on(machine: Machine, needs: [Need], resource: Resource) -> Int {
  if machine.replicas.is_empty() { return 0 }
  machine.free.of(resource) - reach(machine.free, needs, resource)
}

// That's called stranded unless the gap is smaller than any copy needs.
pub spec fn stranded_on(machine: Machine, needs: [Need], resource: Resource) -> Int {
  is_offcut = every need in needs { need.of(resource) > machine.free.of(resource) }
  if is_offcut { 0 } else { unusable_on(machine, needs, resource) }
}

// `size` is the machine's before overhead, and `needs` has one copy's need for each service.
pub fn machine_usage(
  machine: Machine,
  size: Resources,
  needs: [Need],
  resource: Resource,
) -> Usage {
  claim result.total() == size.of(resource)
  claim result.overhead == size.of(resource) - machine.room.of(resource) and result.down == 0
  claim result.own + result.extra == machine.replicas.sum(it => it.need.of(resource))
  claim result.extra == machine.replicas.filter(it => it.is_extra).sum(it => it.need.of(resource))
  claim result.spare == if machine.replicas.is_empty() { machine.room.of(resource) } else { 0 }
  claim result.stranded + result.offcut == unusable_on(machine, needs, resource)
  claim result.stranded == stranded_on(machine, needs, resource)

  // No part is negative, so none can hide another that's too large.
  claim if machine.room.fits_in(size) {
    every use: Use { result.of(use) >= 0 }
  }

  (room, gap) = (machine.room.of(resource), machine.free.of(resource))
  overhead = size.of(resource) - room
  if machine.replicas.is_empty() { return Usage { overhead, spare: room } }

  extra = machine.replicas.sum(it => if it.is_extra { it.need.of(resource) } else { 0 })
  free = reach(machine.free, needs, resource)
  usage = Usage { overhead, own: room - gap - extra, extra, free }
  if needs.any(need => need.of(resource) <= gap) {
    Usage { ..usage, stranded: gap - free }
  } else {
    Usage { ..usage, offcut: gap - free }
  }
}

pub fn cluster_usage(layout: Layout, size: Resources, needs: [Need], resource: Resource) -> Usage {
  claim result.total() == layout.machines.size * size.of(resource)
  claim result.stranded == layout.machines.sum(it => stranded_on(it, needs, resource))
  claim result.stranded + result.offcut
    == layout.machines.sum(it => unusable_on(it, needs, resource))
  claim result.own + result.extra
    == layout.machines.sum(machine => machine.replicas.sum(it => it.need.of(resource)))
  claim result.down
    == (layout.cluster.size - layout.cluster.survivors(layout.lost)) * size.of(resource)

  var total = Usage {}
  for position, machine in layout.machines {
    invariant total.down
      == (position - Cluster { ..layout.cluster, size: position }.survivors(layout.lost))
        * size.of(resource)

    if layout.cluster.zone_of(position) == layout.lost {
      total.down += size.of(resource)
    } else {
      total.add(machine_usage(machine, size, needs, resource))
    }
  }

  total
}

// What's stranded at the recommended count, during an update and with every zone up.
pub fn stranded_by(plan: Plan, resource: Resource) -> Int {
  spec needs = plan.requirements.services.map(it => it.need)
  claim result == plan.machines().sum(it => stranded_on(it, needs, resource))

  all_needs = needs_of(plan.requirements.services)
  plan.machines().sum(it => machine_usage(it, plan.size, all_needs, resource).stranded)
}

fn Usage.add(edit self, other: Usage) {
  @overhead += other.overhead
  @own += other.own
  @extra += other.extra
  @stranded += other.stranded
  @offcut += other.offcut
  @free += other.free
  @spare += other.spare
  @down += other.down
}
