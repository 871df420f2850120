// The search's view of keeping copies apart: what's asked of it, and the form of its answer.
import ../rules/cluster { Zones }
import ../rules/gaps { Spots }
import ../rules/order { Ranking }
import ../rules/packing { Packing }
import ./mixes { Backlog, Mix }

// Each service is a kind of its own in the backlog, and is numbered by its rank, as
// rules/order.stet explains. A zone may have `most_in_a_zone` of a service's own copies, and any of
// its `extras`.
pub data Demand { backlog: Backlog, zones: Zones, most_in_a_zone: List<Int>, extras: List<Int> }

// For the copies that are in the packing, whose loads it also gives.
pub fn demand_of(packing: Packing, ranking: Ranking, zones: Zones) -> (Demand, List<Mix>) {
  services = ranking.services
  var counts = List.filled(services.size, 0), loads = List<Mix>()
  for machine in packing.machines {
    var load = List.filled(services.size, 0)
    for replica in machine.replicas {
      rank = ranking.rank_of(replica.service)
      load[rank] += 1
      counts[rank] += 1
    }

    loads.push(load)
  }

  extras = List.filled_by(services.size, rank => counts[rank] - services[rank].copies)
  backlog = Backlog {
    room: packing.room,
    needs: services.map(it => it.need),
    counts,
    are_solitary: services.map(it => it.is_one_to_a_machine),
  }

  most_in_a_zone = services.map(it => it.copies - it.kept_up(zones))
  (Demand { backlog, zones, most_in_a_zone, extras }, loads)
}

// How many of a service's own copies are too many for their zones, if each zone has this share of
// its copies. Copies are alike, so any that are over a zone's limit can be the extra ones.
pub fn Demand.excess(self, rank: Size, shares: [Int]) -> Int {
  max(shares.sum(share => max(share - @most_in_a_zone[rank], 0)) - @extras[rank], 0)
}

// `count` copies of a service that run on the machine at `home`. If its zone is lost they restart
// at `refuge`, or where there's none, with the rest of its load on a spare machine.
pub data Bundle { rank: Size, count: Int, home: Size, refuge: Size? = none }

pub data Placement { zones: Zones, size: Size, bundles: List<Bundle> }

// Where the copies run. Each service's spots go round the zones, so that its own copies, which get
// the first ones, are as evenly spread as they can be.
pub fn Placement.homes(self, ranking: Ranking) -> Spots {
  var by_zone = List.filled(ranking.services.size, List.filled(@zones, List<Size>()))
  for bundle in @bundles {
    for _ in 0..bundle.count {
      by_zone[ranking.row_of(bundle.rank)][bundle.home % @zones].push(bundle.home)
    }
  }

  by_zone.map(in_turn)
}

fn in_turn(lists: List<List<Size>>) -> List<Size> {
  var merged = List<Size>()
  for turn in 0..(lists.map(it => it.size).max() else 0) {
    for list in lists {
      if list.get(turn) is some(item) { merged.push(item) }
    }
  }

  merged
}

// Where the zone's copies restart.
pub fn Placement.refuges(self, ranking: Ranking, zone: Size) -> Spots {
  var spots = List.filled(ranking.services.size, List<Size>())
  for bundle in @bundles {
    if bundle.home % @zones == zone and bundle.refuge is some(refuge) {
      for _ in 0..bundle.count { spots[ranking.row_of(bundle.rank)].push(refuge) }
    }
  }

  spots
}
