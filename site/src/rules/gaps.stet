// Finds a place for copies that have no machine of their own to go to.
import ./cluster { Cluster }
import ./machine { Machine, has_kept, is_closed_to, keep_solitary_apart, replicas_on }
import ./order { queue_for_gaps }
import ./workload { Replica }

// Puts each copy on the first running machine that has a place for it, and gives those that are
// left.
pub fn fill_gaps(
  edit machines: List<Machine>,
  cluster: Cluster,
  lost: Size?,
  replicas: [Replica],
) -> List<Replica> {
  proved require keep_solitary_apart(machines)
  claim is_permutation(replicas_on(machines) + result, replicas_on(old machines) + replicas)
  claim have_only_gained(machines, old machines, cluster, lost) and keep_solitary_apart(machines)
  claim every replica in result {
    replicas.has(replica) and are_closed_to(replica, machines, cluster, lost)
  }

  claim every position, machine in machines {
    every replica in machine.replicas[(old machines)[position].replicas.size..] {
      replicas.has(replica)
    }
  }

  claim if replicas.is_empty() { machines == old machines and result.is_empty() }

  // A copy like the last one needn't try the machines that had no place for it.
  queue = queue_for_gaps(replicas)
  var left = List<Replica>(), next: Size = 0, last: Replica? = none
  for done, replica in queue {
    invariant is_permutation(
      replicas_on(machines) + left,
      replicas_on(old machines) + queue[..done],
    )

    // The machines have only gained some of these copies, and none has doubled up.
    invariant have_only_gained(machines, old machines, cluster, lost)
    invariant keep_solitary_apart(machines)
    invariant every position, machine in machines {
      every other in machine.replicas[(old machines)[position].replicas.size..] {
        replicas.has(other)
      }
    }

    invariant every other in left {
      replicas.has(other) and are_closed_to(other, machines, cluster, lost)
    }

    invariant if last is some(other) { are_closed_to(other, machines[..next], cluster, lost) }

    if not (last is some(other) and have_the_same_places(other, replica)) { next = 0 }
    last = replica
    while next < machines.size
        and (cluster.zone_of(next) == lost or not machines[next].has_place_for(replica)) {
      invariant next <= machines.size and are_closed_to(replica, machines[..next], cluster, lost)

      next += 1
    }

    if next < machines.size { add_at(edit machines, next, replica) } else { left.push(replica) }
  }

  left
}

// Whether any machine that has a place for one of the copies has one for the other.
fn have_the_same_places(one: Replica, other: Replica) -> Bool {
  one.need == other.need
    and one.is_solitary == other.is_solitary
    and (not one.is_solitary or one.service == other.service)
}

// For each row of the services, the positions of the machines that a search has proposed for its
// copies.
pub type Spots = List<List<Size>>

// Puts each copy on the next of its service's spots, and gives those that had no place there. So a
// poor proposal can leave copies over, but it can't break a machine's limits or lose a copy.
pub fn fill_spots(
  edit machines: List<Machine>,
  cluster: Cluster,
  lost: Size?,
  replicas: [Replica],
  spots: Spots,
) -> List<Replica> {
  proved require keep_solitary_apart(machines)
  claim is_permutation(replicas_on(machines) + result, replicas_on(old machines) + replicas)
  claim have_only_gained(machines, old machines, cluster, lost) and keep_solitary_apart(machines)

  var left = List<Replica>(), used = List.filled(spots.size, 0)
  for done, replica in replicas {
    invariant is_permutation(
      replicas_on(machines) + left,
      replicas_on(old machines) + replicas[..done],
    )
    invariant have_only_gained(machines, old machines, cluster, lost)

    spot = spots[replica.service].get(used[replica.service])
    used[replica.service] += 1
    if spot is some(position)
        and position < machines.size
        and cluster.zone_of(position) != lost
        and machines[position].has_place_for(replica) {
      add_at(edit machines, position, replica)
    } else {
      left.push(replica)
    }
  }

  left
}

fn add_at(edit machines: List<Machine>, position: Size, replica: Replica) {
  proved require position < machines.size and machines[position].has_place_for(replica)
  proved require keep_solitary_apart(machines)
  claim is_permutation(replicas_on(machines), replicas_on(old machines) + [replica])
  claim keep_solitary_apart(machines)

  machines[position].add(replica)
  prove machines == old machines[..position] + [machines[position]] + old machines[position + 1..]
}

// Whether no running machine has a place for the copy.
pub spec fn are_closed_to(
  replica: Replica,
  machines: [Machine],
  cluster: Cluster,
  lost: Size?,
) -> Bool {
  every position in 0..machines.size {
    cluster.zone_of(position) == lost or is_closed_to(machines[position], replica)
  }
}

// Whether each machine has kept its copies, and none in the lost zone was given more.
pub spec fn have_only_gained(
  now: [Machine],
  before: [Machine],
  cluster: Cluster,
  lost: Size?,
) -> Bool {
  now.size == before.size and every position in 0..now.size {
    has_kept(now[position], before[position])
      and if cluster.zone_of(position) == lost { now[position] == before[position] }
  }
}
