// How many machines each zone has, and how many it takes to spare a zone.

part proofs/cluster

pub const max_zones = 6

pub type Zones = Int where 1 <= it <= max_zones

// Machines are dealt to the zones in turn, so the first zones get any that are left over.
pub data Cluster { zones: Zones, size: Size }

pub fn Cluster.zone_of(self, position: Size) -> Size { position % @zones }

// With fewer machines than zones, the last zones have none.
pub fn Cluster.zones_in_use(self) -> Zones { @size.clamp(1, @zones) }

pub fn Cluster.size_of_zone(self, zone: Size) -> Size {
  claim result <= @size

  if zone >= @zones { return 0 }
  @size / @zones + (if zone < @size % @zones { 1 } else { 0 })
}

// How many machines are still running when a zone is lost, or when none is.
pub fn Cluster.survivors(self, lost: Size?) -> Size {
  zone = lost else return @size
  @size - @size_of_zone(zone)
}

// The smallest cluster that still has `needed` machines after it loses any one zone.
pub fn sparing_a_zone(needed: Size, zones: Zones) -> Cluster {
  proved require zones > 1
  claim result.zones == zones and result.size >= needed
  claim every zone in 0..zones { result.survivors(zone) >= needed }
  claim every size in 0..result.size { Cluster { zones, size }.survivors(0) < needed }

  Cluster { zones, size: needed + needed.ceil_div(zones - 1) }
}

// With one zone, no count can survive losing it, so there are no spare machines.
pub fn smallest_for(needed: Size, zones: Zones) -> Cluster {
  if zones == 1 { Cluster { zones, size: needed } } else { sparing_a_zone(needed, zones) }
}

// The same cluster, with machines added until its zones are all as large as the largest.
pub fn Cluster.evened(self) -> Cluster {
  claim result.zones == @zones and result.size >= @size
  claim every zone in 0..@zones { result.size_of_zone(zone) == @size_of_zone(0) }
  claim every zone in 0..@zones { result.survivors(zone) >= @survivors(0) }

  Cluster { zones: @zones, size: @size_of_zone(0) * @zones }
}
