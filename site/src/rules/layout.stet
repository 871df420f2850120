// Lays a packing out over a cluster's zones, with all of them up and with each one lost.
import ./cluster { Cluster }
import ./machine { Machine, replicas_on }
import ./packing { Packing }
import ./workload { Replica }

// Every machine of a cluster, by position. The machines from `first_spare` on are empty until a
// zone is lost, and `waiting` has the copies that are left without a machine.
pub type Layout {
  pub readonly cluster: Cluster,
  pub readonly lost: Size?,
  pub readonly machines: List<Machine>,
  pub readonly first_spare: Size,
  pub readonly waiting: List<Replica>,
}
  claim @machines.size == @cluster.size

  // Nothing runs in the zone that's lost.
  claim every position in 0..@machines.size {
    if @cluster.zone_of(position) == @lost { @machines[position].replicas.is_empty() }
  }

// Whether the layout accounts for each of the packing's copies, on machines of the packing's size.
pub spec fn is_layout_of(layout: Layout, packing: Packing) -> Bool {
  is_permutation(replicas_on(layout.machines) + layout.waiting, replicas_on(packing.machines))
    and every machine in layout.machines { machine.room == packing.room }
}

// The machines are all alike, so each spare one can take over the whole load of one that's lost.
pub fn lay_out(packing: Packing, cluster: Cluster, lost: Size?) -> Layout {
  claim result.cluster == cluster and result.lost == lost and is_layout_of(result, packing)
  claim result.waiting.is_empty() == (cluster.survivors(lost) >= packing.machines.size)

  first_spare = min(packing.machines.size, cluster.survivors(lost))
  var machines = List<Machine>(), displaced = List<Machine>()
  for position in 0..first_spare {
    invariant is_permutation(
      replicas_on(machines) + replicas_on(displaced),
      replicas_on(packing.machines[..position]),
    )
    invariant every machine in machines { machine.room == packing.room }
    invariant every machine in displaced { machine.room == packing.room }
    invariant displaced.size == position - Cluster { ..cluster, size: position }.survivors(lost)

    if cluster.zone_of(position) == lost {
      displaced.push(packing.machines[position])
      machines.push(Machine(packing.room))
    } else {
      machines.push(packing.machines[position])
    }
  }

  for position in first_spare..cluster.size {
    invariant is_permutation(
      replicas_on(machines) + replicas_on(displaced),
      replicas_on(packing.machines[..first_spare]),
    )
    invariant every machine in machines { machine.room == packing.room }
    invariant every machine in displaced { machine.room == packing.room }
    invariant displaced.size
      == max(first_spare - Cluster { ..cluster, size: position }.survivors(lost), 0)

    load = if cluster.zone_of(position) == lost { none } else { displaced.pop() }
    machines.push(load else Machine(packing.room))
  }

  prove displaced.is_empty()
  prove packing.machines == packing.machines[..first_spare] + packing.machines[first_spare..]
  waiting = packing.machines[first_spare..].flat_map(it => it.replicas)
  Layout { cluster, lost, machines, first_spare, waiting }
}

// What happens to a packing as each zone is lost in turn.
pub type Outages {
  pub readonly packing: Packing,
  pub readonly cluster: Cluster,
  pub readonly layouts: List<Layout>,
}
  claim @layouts.size == @cluster.zones
  claim every zone in 0..@layouts.size {
    @layouts[zone].lost == zone
      and @layouts[zone].cluster == @cluster
      and is_layout_of(@layouts[zone], @packing)
  }

pub fn lose_each_zone(packing: Packing, cluster: Cluster) -> Outages {
  claim result.packing == packing and result.cluster == cluster
  claim result.is_resilient()
    == every zone in 0..cluster.zones { cluster.survivors(zone) >= packing.machines.size }

  var layouts = List<Layout>()
  for zone in 0..cluster.zones { layouts.push(lay_out(packing, cluster, zone)) }
  Outages { packing, cluster, layouts }
}

pub fn Outages.is_resilient(self) -> Bool {
  // Whichever zone is lost, every copy is on a machine.
  claim if result {
    every layout in @layouts {
      is_permutation(replicas_on(layout.machines), replicas_on(@packing.machines))
    }
  }

  @layouts.all(layout => layout.waiting.is_empty())
}
