// Finds room for copies that have no machine of their own to go to.
import ./cluster { Cluster }
import ./machine { Machine, has_kept, is_too_full_for, replicas_on }
import ./resources { Need }
import ./workload { Replica }

// Puts each copy on the first running machine that has room for it, and gives those that are left.
pub fn fill_gaps(
  edit machines: List<Machine>,
  cluster: Cluster,
  lost: Size?,
  replicas: [Replica],
) -> List<Replica> {
  claim is_permutation(replicas_on(machines) + result, replicas_on(old machines) + replicas)
  claim have_only_gained(machines, old machines, cluster, lost)
  claim every replica in result { are_too_full_for(replica.need, machines, cluster, lost) }
  claim if replicas.is_empty() { machines == old machines and result.is_empty() }

  // The largest go first. A copy like the last one needn't try the machines that had no room for
  // it.
  queue = replicas.sorted_by(it => (-it.need.cpu, -it.need.memory))
  var left = List<Replica>(), next: Size = 0, last: Need? = none
  for done, replica in queue {
    invariant is_permutation(
      replicas_on(machines) + left,
      replicas_on(old machines) + queue[..done],
    )
    invariant have_only_gained(machines, old machines, cluster, lost)
    invariant every other in left { are_too_full_for(other.need, machines, cluster, lost) }
    invariant if last is some(need) { are_too_full_for(need, machines[..next], cluster, lost) }

    if last != replica.need { (next, last) = (0, replica.need) }
    while next < machines.size
        and (cluster.zone_of(next) == lost or not machines[next].has_room_for(replica)) {
      invariant next <= machines.size
        and are_too_full_for(replica.need, machines[..next], cluster, lost)

      next += 1
    }

    if next < machines.size { add_at(edit machines, next, replica) } else { left.push(replica) }
  }

  left
}

fn add_at(edit machines: List<Machine>, position: Size, replica: Replica) {
  proved require position < machines.size and machines[position].has_room_for(replica)
  claim is_permutation(replicas_on(machines), replicas_on(old machines) + [replica])

  machines[position].add(replica)
  prove machines == old machines[..position] + [machines[position]] + old machines[position + 1..]
}

// Whether every running machine is too full for a copy with this need.
pub spec fn are_too_full_for(
  need: Need,
  machines: [Machine],
  cluster: Cluster,
  lost: Size?,
) -> Bool {
  every position in 0..machines.size {
    cluster.zone_of(position) == lost or is_too_full_for(machines[position], need)
  }
}

// Whether each machine has kept its copies, and none in the lost zone was given more.
pub spec fn have_only_gained(
  now: [Machine],
  before: [Machine],
  cluster: Cluster,
  lost: Size?,
) -> Bool {
  now.size == before.size and every position in 0..now.size {
    has_kept(now[position], before[position])
      and if cluster.zone_of(position) == lost { now[position] == before[position] }
  }
}
