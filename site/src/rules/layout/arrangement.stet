// What the outages are worked out from. An arrangement is far quicker to make than they are, so the
// page only loses each zone of the one that it draws.
part of layout

// `restarts` has any layouts that a search has found for a zone's loss, where there are too few
// spare machines to cover it.
pub data Arrangement { all_up: Layout, restarts: List<Layout> = [] }

pub spec fn is_arrangement_of(it: Arrangement, packing: Packing, cluster: Cluster) -> Bool {
  it.all_up.cluster == cluster
    and it.all_up.lost is none
    and is_layout_of(it.all_up, packing)
    and are_restarts_of(it.restarts, it.all_up, packing)
}

// Whether each of the layouts has a place for every copy, after the loss of some zone.
spec fn are_restarts_of(restarts: [Layout], all_up: Layout, packing: Packing) -> Bool {
  every restart in restarts {
    restart.waiting.is_empty()
      and restart.lost is some(zone)
      and is_loss_of(restart, all_up, packing, zone)
  }
}

// With the packing's own loads, which ignore the settings that keep copies apart.
pub fn arrange_as_packed(packing: Packing, cluster: Cluster) -> Arrangement {
  proved require keep_solitary_apart(packing.machines)
  claim is_arrangement_of(result, packing, cluster) and result.all_up == lay_out(packing, cluster)
  claim if cluster.size >= packing.machines.size { result.all_up.waiting.is_empty() }
  claim every zone in 0..cluster.zones {
    if cluster.survivors(zone) >= packing.machines.size { result.all_up.has_spares_for(zone) }
  }

  Arrangement { all_up: lay_out(packing, cluster) }
}

// Whether its outages are sure to have a place for every copy, unless the only zone is down.
pub fn Arrangement.places_every_copy(self) -> Bool {
  claim result
    == (@all_up.waiting.is_empty()
      and (@all_up.cluster.zones == 1 or every zone in 0..@all_up.cluster.zones { @covers(zone) }))

  zones = @all_up.cluster.zones
  @all_up.waiting.is_empty()
    and (zones == 1 or List.filled_by(zones, zone => zone).all(zone => @covers(zone)))
}

fn Arrangement.covers(self, zone: Size) -> Bool {
  @all_up.has_spares_for(zone) or @restarts.any(it => it.lost == zone)
}

// The same copies in the same places, with spare machines added until there are `size`.
pub fn Arrangement.grown(self, packing: Packing, size: Size) -> Arrangement {
  proved require is_arrangement_of(self, packing, @all_up.cluster) and @places_every_copy()
  proved require size >= @all_up.cluster.size
  claim is_arrangement_of(result, packing, Cluster { ..@all_up.cluster, size })
  claim result.all_up == @all_up.grown(packing.room, size) and result.places_every_copy()

  all_up = @all_up.grown(packing.room, size)
  restarts = @restarts.map(it => it.grown(packing.room, size))
  prove every zone in 0..all_up.cluster.zones {
    if @all_up.has_spares_for(zone) { all_up.has_spares_for(zone) }
  }

  prove every zone in 0..all_up.cluster.zones {
    if @restarts.any(it => it.lost == zone) { restarts.any(it => it.lost == zone) }
  }

  Arrangement { all_up, restarts }
}

// Where spare machines and gaps would leave a copy out, it uses that zone's restart, if it has one.
pub fn Arrangement.lose_each_zone(self, packing: Packing) -> Outages {
  proved require is_arrangement_of(self, packing, @all_up.cluster)
  claim result.packing == packing and result.all_up == @all_up and uses_spares(result)
  claim every zone, layout in result.layouts {
    if @restarts.any(it => it.lost == zone) { layout.waiting.is_empty() }
  }

  claim if @places_every_copy() { result.places_every_copy() }

  var layouts = List<Layout>()
  for zone in 0..@all_up.cluster.zones {
    plain = lose_zone(@all_up, packing, zone)
    if not plain.waiting.is_empty()
        and @restarts.first_where(it => it.lost == zone) is some(better) {
      layouts.push(better)
    } else {
      layouts.push(plain)
    }
  }

  Outages { packing, cluster: @all_up.cluster, all_up: @all_up, layouts }
}
