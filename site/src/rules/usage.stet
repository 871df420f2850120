// Accounts for all of a machine's processors or memory, and all of a cluster's.
import ./layout { Layout }
import ./machine { Machine }
import ./resources { Need, Resource, Resources }
import ./stranding { reach }

// - `extra` is used by the copies that only run during an update.
// - `stranded` is out of reach because the other resource runs out first.
// - `offcut` is a gap that's smaller than any copy needs.
// - `free` is the rest of a working machine's gap, and `spare` is the room on an empty one.
// - `down` is the whole of a machine in the lost zone.
pub type Use = overhead | running | extra | stranded | offcut | free | spare | down

pub data Usage {
  overhead: Int = 0,
  running: Int = 0,
  extra: Int = 0,
  stranded: Int = 0,
  offcut: Int = 0,
  free: Int = 0,
  spare: Int = 0,
  down: Int = 0,
}

pub fn Usage.of(self, use: Use) -> Int {
  match use {
    :overhead => @overhead
    :running => @running
    :extra => @extra
    :stranded => @stranded
    :offcut => @offcut
    :free => @free
    :spare => @spare
    :down => @down
  }
}

spec fn Usage.total(self) -> Int {
  @overhead + @running + @extra + @stranded + @offcut + @free + @spare + @down
}

// `size` is the machine's before overhead, and `needs` has one copy's need for each service.
pub fn machine_usage(
  machine: Machine,
  size: Resources,
  needs: [Need],
  resource: Resource,
) -> Usage {
  claim result.total() == size.of(resource)
  claim result.running + result.extra == machine.replicas.sum(it => it.need.of(resource))
  claim result.stranded + result.offcut
    == if machine.replicas.is_empty() {
      0
    } else {
      machine.free.of(resource) - reach(machine.free, needs, resource)
    }

  (room, gap) = (machine.room.of(resource), machine.free.of(resource))
  overhead = size.of(resource) - room
  if machine.replicas.is_empty() { return Usage { overhead, spare: room } }

  extra = machine.replicas.sum(it => if it.is_extra { it.need.of(resource) } else { 0 })
  free = reach(machine.free, needs, resource)
  usage = Usage { overhead, running: room - gap - extra, extra, free }
  if needs.any(need => need.of(resource) <= gap) {
    Usage { ..usage, stranded: gap - free }
  } else {
    Usage { ..usage, offcut: gap - free }
  }
}

pub fn cluster_usage(layout: Layout, size: Resources, needs: [Need], resource: Resource) -> Usage {
  claim result.total() == layout.machines.size * size.of(resource)

  var total = Usage {}
  for position, machine in layout.machines {
    if layout.cluster.zone_of(position) == layout.lost {
      total.down += size.of(resource)
    } else {
      total.add(machine_usage(machine, size, needs, resource))
    }
  }

  total
}

fn Usage.add(edit self, other: Usage) {
  @overhead += other.overhead
  @running += other.running
  @extra += other.extra
  @stranded += other.stranded
  @offcut += other.offcut
  @free += other.free
  @spare += other.spare
  @down += other.down
}
