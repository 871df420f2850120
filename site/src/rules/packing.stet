// Puts whole copies on machines of one size.
import ./bound { Weighing, first_bound_shown, need_at_least }
import ./machine { Machine, replicas_on }
import ./resources { Resources }
import ./workload { Replica }

pub type Packing {
  pub readonly room: Resources,
  pub readonly machines: List<Machine>,
  pub readonly at_least: Int,
}
  claim every machine in @machines { machine.room == @room and not machine.replicas.is_empty() }

  // No packing of the same copies uses fewer than `at_least` machines.
  claim need_at_least(replicas_on(@machines), @room, @at_least)
  claim @at_least <= @machines.size

// Packs the copies in the order of their `homes`, which are the numbers of the machines that a
// search has proposed for them. A poor proposal can waste machines, but it can't overfill one or
// lose a copy. The first of the `weighings` that stands up to its check gives `at_least`.
pub fn pack(
  replicas: [Replica],
  room: Resources,
  homes: [Int],
  weighings: [Weighing] = [],
) -> Packing {
  proved require every replica in replicas { replica.need.fits_in(room) }
  require homes.size == replicas.size
  claim result.room == room and is_permutation(replicas_on(result.machines), replicas)

  var homed = List.filled_by(replicas.size, i => (homes[i], replicas[i]))
  prove homed.map(it => it.1) == replicas
  homed.sort_by(it => it.0)
  ordered = homed.map(it => it.1)
  pack_in_order(ordered, room, at_least: first_bound_shown(ordered, room, weighings))
}

// Starts a new machine whenever the next copy doesn't fit on the current one.
pub fn pack_in_order(replicas: [Replica], room: Resources, at_least: Int = 0) -> Packing {
  proved require every replica in replicas { replica.need.fits_in(room) }
  proved require need_at_least(replicas, room, at_least)
  claim result.room == room and replicas_on(result.machines) == replicas

  var machines = List<Machine>(), current = Machine(room)
  for done, replica in replicas {
    invariant replicas_on(machines) + current.replicas == replicas[..done]

    if not current.has_room_for(replica) { machines.push(replace(edit current, Machine(room))) }
    current.add(replica)
  }

  if not current.replicas.is_empty() { machines.push(current) }
  Packing { room, machines, at_least }
}
