// Where each copy is on a cluster's machines. This file lays a packing out with every zone up, and
// its parts in layout/ make the other layouts from that one.
import ./cluster { Cluster }
import ./gaps { Spots, are_closed_to, fill_gaps, fill_spots }
import ./machine {
  Machine, has_kept, is_closed_to, keep_solitary_apart, replicas_on, solitary_copies_in,
}
import ./packing { Packing }
import ./resources { Resources }
import ./workload { Replica }

part layout/zone_loss, layout/arrangement, layout/outages, layout/without_extras, layout/own_first
part proofs/own_first, proofs/without_extras

// Every machine of a cluster, by position. `waiting` has the copies that are left without one.
pub type Layout {
  pub readonly cluster: Cluster,
  pub readonly lost: Size?,
  pub readonly machines: List<Machine>,
  pub readonly waiting: List<Replica>,
}
  claim @machines.size == @cluster.size

  // Nothing runs in the zone that's lost.
  claim every position in 0..@machines.size {
    if @cluster.zone_of(position) == @lost { @machines[position].replicas.is_empty() }
  }

  // No machine has two copies of a service that's one to a machine.
  claim keep_solitary_apart(@machines)

  // A copy is only left out if no running machine has a place for it.
  claim every replica in @waiting { are_closed_to(replica, @machines, @cluster, @lost) }

// Whether the layout accounts for each of the packing's copies, on machines of the packing's size.
pub spec fn is_layout_of(layout: Layout, packing: Packing) -> Bool {
  is_permutation(replicas_on(layout.machines) + layout.waiting, replicas_on(packing.machines))
    and every machine in layout.machines { machine.room == packing.room }
}

// With every zone up. The packing's machines come first, and any others are spare.
pub fn lay_out(packing: Packing, cluster: Cluster) -> Layout {
  proved require keep_solitary_apart(packing.machines)

  spec spares = cluster.size - packing.machines.size
  claim result.cluster == cluster and result.lost is none and is_layout_of(result, packing)
  claim if spares >= 0 {
    result.waiting.is_empty()
      and result.machines[..packing.machines.size] == packing.machines
      and every spare in result.machines[packing.machines.size..] { spare.replicas.is_empty() }
  }

  loaded = min(packing.machines.size, cluster.size)
  var machines =
    packing.machines[..loaded] + List.filled(cluster.size - loaded, Machine(packing.room))
  prove packing.machines == packing.machines[..loaded] + packing.machines[loaded..]
  prove replicas_on(machines) == replicas_on(packing.machines[..loaded])
  homeless = packing.machines[loaded..].flat_map(it => it.replicas)
  waiting = fill_gaps(edit machines, cluster, none, homeless)
  Layout { cluster, lost: none, machines, waiting }
}

// With every zone up, and the packing's copies on the machines that are proposed for them, or else
// in any gap. A service's own copies get its first spots.
pub fn lay_out_at(packing: Packing, cluster: Cluster, spots: Spots) -> Layout {
  claim result.cluster == cluster and result.lost is none and is_layout_of(result, packing)

  copies = packing.machines.flat_map(it => it.replicas).sorted_by(it => it.is_extra)
  var machines = List.filled(cluster.size, Machine(packing.room))
  prove replicas_on(machines).is_empty()
  prove is_permutation(copies, replicas_on(packing.machines))
  homeless = fill_spots(edit machines, cluster, none, copies, spots)
  waiting = fill_gaps(edit machines, cluster, none, homeless)
  Layout { cluster, lost: none, machines, waiting }
}

// The same layout, with spare machines added until there are `size`.
pub fn Layout.grown(self, room: Resources, size: Size) -> Layout {
  proved require @waiting.is_empty() and size >= @cluster.size
  claim result.cluster == Cluster { ..@cluster, size } and result.lost == @lost
  claim result.waiting.is_empty() and result.machines[..@machines.size] == @machines
  claim every spare in result.machines[@machines.size..] {
    spare.room == room and spare.replicas.is_empty()
  }

  claim replicas_on(result.machines) == replicas_on(@machines)
  claim count_loaded(result.machines) == count_loaded(@machines)

  spares = List.filled(size - @cluster.size, Machine(room))
  Layout { ..self, cluster: Cluster { ..@cluster, size }, machines: @machines + spares }
}
