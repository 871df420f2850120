// Other claims take `size_of_zone` on trust, so this checks it against dealing the machines out.
part of cluster

// A zone's size is the number of positions that are dealt to it.
pub proof fn zone_sizes_count_positions(cluster: Cluster, zone: Size) {
  claim cluster.size_of_zone(zone)
    == range_list(0, cluster.size).count(position => position % cluster.zones == zone)
  decreases cluster.size

  if cluster.size > 0 {
    zone_sizes_count_positions(Cluster { ..cluster, size: cluster.size - 1 }, zone)
  }
}
