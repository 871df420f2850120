// Arrangements that keep a service's copies apart. A search proposes them, and they're checked
// here.
import ../search/apart
import ../search/placement { Placement }
import ./cluster { Cluster }
import ./layout { Arrangement, Layout, is_arrangement_of, lay_out_at, restart_at }
import ./order { Ranking }
import ./packing { Packing }
import ./uptime { fewest_staying, keeps_enough_up }
import ./workload { Service, max_services }

// Every size in the table has one of these, so it has no restart for a loss that spares cover.
fn follow(
  placement: Placement,
  ranking: Ranking,
  packing: Packing,
  cluster: Cluster,
) -> Arrangement {
  claim is_arrangement_of(result, packing, cluster)

  all_up = lay_out_at(packing, cluster, placement.homes(ranking))
  var restarts = List<Layout>()
  for zone in 0..cluster.zones {
    if cluster.zones == 1 or all_up.has_spares_for(zone) { continue }
    restart = restart_at(all_up, packing, zone, placement.refuges(ranking, zone))
    if restart.waiting.is_empty() { restarts.push(restart) }
  }

  Arrangement { all_up, restarts }
}

// Keeps the settings on as few machines as the search can, but no fewer than `least` has.
pub fn keep_apart(
  packing: Packing,
  services: [Service],
  least: Cluster,
  is_even: Bool,
) -> Arrangement {
  proved require services.size <= max_services

  spec found = result.all_up.cluster
  claim found.zones == least.zones and found.size >= least.size
  claim if is_even { found.size % found.zones == 0 }
  claim is_arrangement_of(result, packing, found)
  claim result.places_every_copy() and keeps_enough_up(result.all_up, services)

  ranking = Ranking(services)
  placement = apart.fewest(packing, ranking, least.zones, is_even)
  enough = Cluster { ..least, size: max(placement.size, least.size) }
  spread = follow(placement, ranking, packing, if is_even { enough.evened() } else { enough })

  if not spread.places_every_copy() { panic("the search left a copy out") }
  staying = fewest_staying(spread.all_up)
  for position, service in services {
    if staying[position] < service.kept_up(least.zones) { panic("the search kept too few up") }
  }

  spread
}

// The best that's found for a count that may be too small. Having a place for every copy comes
// before keeping enough of them up.
pub fn make_do(packing: Packing, services: [Service], cluster: Cluster) -> Arrangement {
  claim is_arrangement_of(result, packing, cluster)

  ranking = Ranking(services)
  spreads =
    apart.attempts(packing, ranking, cluster).map(it => follow(it, ranking, packing, cluster))
  spreads.min_by(it => it.all_up.waiting.size) else panic("there's always an attempt")
}
