// Layouts that keep a service's copies apart. A search proposes them, and they're checked here.
import ../search/apart
import ../search/placement { Placement }
import ./cluster { Cluster }
import ./layout {
  Layout, Outages, are_restarts_of, is_layout_of, lay_out_at, outages_from, restart_at, uses_spares,
}
import ./packing { Packing }
import ./uptime { fewest_staying, keeps_enough_up }
import ./workload { Service, max_services }

// Every size in the table has one of these, so it leaves out the losses that spare machines cover.
// `restarts` has a layout for each other zone, if its copies were all found a place.
pub data Spread { all_up: Layout, restarts: List<Layout> }

pub spec fn is_spread_of(spread: Spread, packing: Packing, cluster: Cluster) -> Bool {
  spread.all_up.cluster == cluster
    and spread.all_up.lost is none
    and is_layout_of(spread.all_up, packing)
    and are_restarts_of(spread.restarts, spread.all_up, packing)
}

// Whether every copy has a place with all zones up, and with any one down unless it's the only one.
pub fn Spread.has_every_copy(self) -> Bool {
  claim result
    == (@all_up.waiting.is_empty()
      and (@all_up.cluster.zones == 1 or every zone in 0..@all_up.cluster.zones { @covers(zone) }))

  zones = @all_up.cluster.zones
  @all_up.waiting.is_empty()
    and (zones == 1 or List.filled_by(zones, zone => zone).all(zone => @covers(zone)))
}

fn Spread.covers(self, zone: Size) -> Bool {
  @all_up.has_spares_for(zone) or @restarts.any(it => it.lost == zone)
}

fn follow(placement: Placement, packing: Packing, cluster: Cluster) -> Spread {
  claim is_spread_of(result, packing, cluster)

  all_up = lay_out_at(packing, cluster, placement.homes())
  var restarts = List<Layout>()
  for zone in 0..cluster.zones {
    if cluster.zones == 1 or all_up.has_spares_for(zone) { continue }
    restart = restart_at(all_up, packing, zone, placement.refuges(zone))
    if restart.waiting.is_empty() { restarts.push(restart) }
  }

  Spread { all_up, restarts }
}

// Keeps the settings on as few machines as the search can, but no fewer than `least` has.
pub fn keep_apart(packing: Packing, services: [Service], least: Cluster, is_even: Bool) -> Spread {
  proved require services.size <= max_services

  spec found = result.all_up.cluster
  claim found.zones == least.zones and found.size >= least.size
  claim if is_even { found.size % found.zones == 0 }
  claim is_spread_of(result, packing, found)
  claim result.has_every_copy() and keeps_enough_up(result.all_up, services)

  placement = apart.fewest(packing, services, least.zones, is_even)
  enough = Cluster { ..least, size: max(placement.size, least.size) }
  spread = follow(placement, packing, if is_even { enough.evened() } else { enough })

  if not spread.has_every_copy() { panic("the search left a copy out") }
  staying = fewest_staying(spread.all_up)
  for position, service in services {
    if staying[position] < service.kept_up(least.zones) { panic("the search kept too few up") }
  }

  spread
}

// The same copies in the same places, on a cluster that may have more machines.
pub fn Spread.outages(self, packing: Packing, size: Size) -> Outages {
  proved require is_spread_of(self, packing, @all_up.cluster) and @has_every_copy()
  proved require size >= @all_up.cluster.size
  claim result.packing == packing and result.cluster == Cluster { ..@all_up.cluster, size }
  claim result.all_up == @all_up.grown(packing.room, size)
  claim uses_spares(result) and if result.cluster.zones > 1 { result.all_fit() }

  all_up = @all_up.grown(packing.room, size)
  restarts = @restarts.map(it => it.grown(packing.room, size))
  prove every zone in 0..all_up.cluster.zones {
    if @all_up.has_spares_for(zone) { all_up.has_spares_for(zone) }
  }

  prove every zone in 0..all_up.cluster.zones {
    if @restarts.any(it => it.lost == zone) { restarts.any(it => it.lost == zone) }
  }

  outages_from(all_up, packing, restarts)
}

// The best that's found for a count that may be too small. Having a place for every copy comes
// before keeping enough of them up.
pub fn make_do(packing: Packing, services: [Service], cluster: Cluster) -> Spread {
  claim is_spread_of(result, packing, cluster)

  spreads = apart.attempts(packing, services, cluster).map(it => follow(it, packing, cluster))
  spreads.min_by(it => it.all_up.waiting.size) else panic("there's always an attempt")
}
