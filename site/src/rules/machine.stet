// One machine, and the whole copies that it runs.
import ./resources { Need, Resources }
import ./workload { Replica }

// `room` is what the overhead leaves of the machine, and `free` is what the copies leave of that.
// Other files can't write these fields, so no machine anywhere on the page is over its limits.
pub type Machine {
  pub readonly room: Resources,
  pub readonly free: Resources,
  pub readonly replicas: List<Replica>,
}
  claim @replicas.sum(it => it.need.cpu) <= @room.cpu
  claim @replicas.sum(it => it.need.memory) <= @room.memory
  claim @free.cpu == @room.cpu - @replicas.sum(it => it.need.cpu)
  claim @free.memory == @room.memory - @replicas.sum(it => it.need.memory)

pub fn Machine.new(room: Resources) -> Machine { Machine { room, free: room, replicas: [] } }

pub fn Machine.has_room_for(self, replica: Replica) -> Bool { replica.need.fits_in(@free) }

// Whether it has room for the copy, and taking it wouldn't break "One to a machine".
pub fn Machine.has_place_for(self, replica: Replica) -> Bool {
  claim result == not is_closed_to(self, replica)

  @has_room_for(replica)
    and not (replica.is_solitary
      and @replicas.any(it => it.is_solitary and it.service == replica.service))
}

pub fn Machine.add(edit self, replica: Replica) {
  proved require @has_room_for(replica)

  @free = Resources {
    cpu: @free.cpu - replica.need.cpu,
    memory: @free.memory - replica.need.memory,
  }

  @replicas.push(replica)
}

// The machine as it is between updates, except that its first `settled` copies all stay.
pub fn Machine.without_extras(self, settled: Size = 0) -> Machine {
  proved require settled <= @replicas.size
  claim result.room == @room
  claim result.replicas == @replicas[..settled] + @replicas[settled..].filter(it => not it.is_extra)
  claim every service: Int {
    solitary_copies_in(result.replicas, service) <= solitary_copies_in(@replicas, service)
  }

  replicas = @replicas[..settled] + @replicas[settled..].filter(it => not it.is_extra)
  free = Resources {
    cpu: @room.cpu - replicas.sum(it => it.need.cpu),
    memory: @room.memory - replicas.sum(it => it.need.memory),
  }

  Machine { room: @room, free, replicas }
}

pub spec fn replicas_on(machines: [Machine]) -> [Replica] { machines.flat_map(it => it.replicas) }

// Whether a copy with this need would take the machine over one of its limits.
pub spec fn is_too_full_for(machine: Machine, need: Need) -> Bool {
  need.cpu > machine.free.cpu or need.memory > machine.free.memory
}

pub spec fn solitary_copies_in(replicas: [Replica], service: Int) -> Int {
  replicas.count(it => it.is_solitary and it.service == service)
}

// Whether no machine has two copies of a service that's one to a machine.
pub spec fn keep_solitary_apart(machines: [Machine]) -> Bool {
  every machine in machines {
    every service: Int { solitary_copies_in(machine.replicas, service) <= 1 }
  }
}

// Whether the machine is too full for the copy, or already has the one that its service may have.
pub spec fn is_closed_to(machine: Machine, replica: Replica) -> Bool {
  is_too_full_for(machine, replica.need)
    or (replica.is_solitary and solitary_copies_in(machine.replicas, replica.service) > 0)
}

// Whether a machine still has all the copies that it had before. It may have been given more.
pub spec fn has_kept(now: Machine, before: Machine) -> Bool {
  now.room == before.room
    and now.replicas.size >= before.replicas.size
    and now.replicas[..before.replicas.size] == before.replicas
}
