// A layout for each of the drawing's tabs: with every zone up, and with each one lost.
part of layout

// What happens to a packing's copies with every zone up, and as each one is lost in turn.
pub type Outages {
  pub readonly packing: Packing,
  pub readonly cluster: Cluster,
  pub readonly all_up: Layout,
  pub readonly layouts: List<Layout>,
}
  claim @all_up.lost is none and @all_up.cluster == @cluster and is_layout_of(@all_up, @packing)
  claim @layouts.size == @cluster.zones
  claim every zone in 0..@layouts.size {
    @layouts[zone].lost == zone
      and @layouts[zone].cluster == @cluster
      and is_layout_of(@layouts[zone], @packing)
  }
  claim every layout in @layouts { stays_put(layout, @all_up) }

// With that zone lost, or with none.
pub fn Outages.layout_with(self, lost: Size?) -> read Layout {
  require if lost is some(zone) { zone < @cluster.zones }
  claim result.lost == lost and result.cluster == @cluster

  if lost is some(zone) { @layouts[zone] } else { @all_up }
}

pub fn Outages.all_fit(self) -> Bool {
  // Whichever zone is lost, every copy is on a machine.
  claim if result {
    every layout in @layouts {
      is_permutation(replicas_on(layout.machines), replicas_on(@packing.machines))
    }
  }

  @layouts.all(layout => layout.waiting.is_empty())
}

// Whether every copy has a place on every tab, unless the only zone is down.
pub fn Outages.places_every_copy(self) -> Bool {
  claim result
    == (@all_up.waiting.is_empty()
      and every layout in @layouts { layout.waiting.is_empty() or @cluster.zones == 1 })

  @all_up.waiting.is_empty() and (@cluster.zones == 1 or @all_fit())
}

// Whether the lost loads move whole for each zone that has enough spare machines outside it.
pub spec fn uses_spares(outages: Outages) -> Bool {
  every zone, layout in outages.layouts {
    if outages.all_up.has_spares_for(zone) {
      layout.waiting.is_empty() and moves_loads_whole(layout, outages.all_up)
    }
  }
}
