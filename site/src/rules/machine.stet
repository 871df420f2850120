// One machine, and the whole copies that it runs.
import ./resources { Need, Resources }
import ./workload { Replica }

// `room` is what the overhead leaves of the machine, and `free` is what the copies leave of that.
// Other files can't write these fields, so no machine anywhere on the page is over its limits.
pub type Machine {
  pub readonly room: Resources,
  pub readonly free: Resources,
  pub readonly replicas: List<Replica>,
}
  claim @replicas.sum(it => it.need.cpu) <= @room.cpu
  claim @replicas.sum(it => it.need.memory) <= @room.memory
  claim @free.cpu == @room.cpu - @replicas.sum(it => it.need.cpu)
  claim @free.memory == @room.memory - @replicas.sum(it => it.need.memory)

pub fn Machine.new(room: Resources) -> Machine { Machine { room, free: room, replicas: [] } }

pub fn Machine.has_room_for(self, replica: Replica) -> Bool { replica.need.fits_in(@free) }

pub fn Machine.add(edit self, replica: Replica) {
  proved require @has_room_for(replica)

  @free = Resources {
    cpu: @free.cpu - replica.need.cpu,
    memory: @free.memory - replica.need.memory,
  }

  @replicas.push(replica)
}

// The machine as it is between updates.
pub fn Machine.without_extras(self) -> Machine {
  claim result.room == @room and result.replicas == @replicas.filter(it => not it.is_extra)

  replicas = @replicas.filter(it => not it.is_extra)
  free = Resources {
    cpu: @room.cpu - replicas.sum(it => it.need.cpu),
    memory: @room.memory - replicas.sum(it => it.need.memory),
  }

  Machine { room: @room, free, replicas }
}

pub spec fn replicas_on(machines: [Machine]) -> [Replica] { machines.flat_map(it => it.replicas) }

// Whether a copy with this need would take the machine over one of its limits.
pub spec fn is_too_full_for(machine: Machine, need: Need) -> Bool {
  need.cpu > machine.free.cpu or need.memory > machine.free.memory
}

// Whether a machine still has all the copies that it had before. It may have been given more.
pub spec fn has_kept(now: Machine, before: Machine) -> Bool {
  now.room == before.room
    and now.replicas.size >= before.replicas.size
    and now.replicas[..before.replicas.size] == before.replicas
}
