// A layout for each of the drawing's tabs: with every zone up, and with each one lost.
part of layout

// What happens to a packing's copies with every zone up, and as each one is lost in turn.
pub type Outages {
  pub readonly packing: Packing,
  pub readonly cluster: Cluster,
  pub readonly all_up: Layout,
  pub readonly layouts: List<Layout>,
}
  claim @all_up.lost is none and @all_up.cluster == @cluster and is_layout_of(@all_up, @packing)
  claim @layouts.size == @cluster.zones
  claim every zone in 0..@layouts.size {
    @layouts[zone].lost == zone
      and @layouts[zone].cluster == @cluster
      and is_layout_of(@layouts[zone], @packing)
  }
  claim every layout in @layouts { stays_put(layout, @all_up) }

// With that zone lost, or with none.
pub fn Outages.layout_with(self, lost: Size?) -> read Layout {
  require if lost is some(zone) { zone < @cluster.zones }
  claim result.lost == lost and result.cluster == @cluster

  if lost is some(zone) { @layouts[zone] } else { @all_up }
}

pub fn Outages.all_fit(self) -> Bool {
  // Whichever zone is lost, every copy is on a machine.
  claim if result {
    every layout in @layouts {
      is_permutation(replicas_on(layout.machines), replicas_on(@packing.machines))
    }
  }

  @layouts.all(layout => layout.waiting.is_empty())
}

// Whether the lost loads move whole for each zone that has enough spare machines outside it.
pub spec fn uses_spares(outages: Outages) -> Bool {
  every zone, layout in outages.layouts {
    if outages.all_up.has_spares_for(zone) {
      layout.waiting.is_empty() and moves_loads_whole(layout, outages.all_up)
    }
  }
}

// With the packing's own loads.
pub fn lose_each_zone(packing: Packing, cluster: Cluster) -> Outages {
  proved require keep_solitary_apart(packing.machines)
  claim result.packing == packing and result.cluster == cluster and uses_spares(result)
  claim result.all_up == lay_out(packing, cluster)
  claim if cluster.size >= packing.machines.size { result.all_up.waiting.is_empty() }
  claim every zone in 0..cluster.zones {
    if cluster.survivors(zone) >= packing.machines.size {
      result.layouts[zone].waiting.is_empty()
        and moves_loads_whole(result.layouts[zone], result.all_up)
    }
  }

  claim if every zone in 0..cluster.zones { cluster.survivors(zone) >= packing.machines.size } {
    result.all_fit()
  }

  outages_from(lay_out(packing, cluster), packing, [])
}

// Whether each of the layouts has a place for every copy, after the loss of some zone.
pub spec fn are_restarts_of(restarts: [Layout], all_up: Layout, packing: Packing) -> Bool {
  every restart in restarts {
    restart.waiting.is_empty()
      and restart.lost is some(zone)
      and is_loss_of(restart, all_up, packing, zone)
  }
}

// Where a zone's loss would leave copies out, it uses that zone's layout in `restarts`, if any.
pub fn outages_from(all_up: Layout, packing: Packing, restarts: [Layout]) -> Outages {
  proved require all_up.lost is none and is_layout_of(all_up, packing)
  proved require are_restarts_of(restarts, all_up, packing)
  claim result.packing == packing and result.all_up == all_up and uses_spares(result)
  claim every zone, layout in result.layouts {
    if restarts.any(it => it.lost == zone) { layout.waiting.is_empty() }
  }

  var layouts = List<Layout>()
  for zone in 0..all_up.cluster.zones {
    plain = lose_zone(all_up, packing, zone)
    if not plain.waiting.is_empty()
        and restarts.first_where(it => it.lost == zone) is some(better) {
      layouts.push(better)
    } else {
      layouts.push(plain)
    }
  }

  Outages { packing, cluster: all_up.cluster, all_up, layouts }
}
