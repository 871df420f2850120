// Shares a tight packing out between the zones. The answer always works, since it has a spare
// machine for each load that can be lost, but a smaller count may do by using the gaps.
import ../rules/cluster { smallest_for }
import ./mixes { Backlog, Mix }
import ./placement { Bundle, Demand, Placement }
import ./relaxation { Bound, Rounded }
import ./search { greedy, shorter, tightest }

// The loads of one zone's machines.
type Rack = List<Mix>

// The loads as they are, unless one has two solitary copies and they have to be packed again.
pub fn with_solitary_apart(backlog: Backlog, take loads: List<Mix>) -> Rounded {
  for load in loads {
    for kind, count in load {
      if count > 1 and backlog.are_solitary[kind] { return tightest(backlog) }
    }
  }

  Rounded { mixes: loads, bound: Bound {} }
}

// Deals the loads to the zones in turn, however many of a service that leaves in one.
pub fn deal(demand: Demand, loads: [Mix]) -> Placement {
  placement_of(demand, racks_of(demand, loads))
}

// Deals the loads, and then moves copies out of any zone that has too many of a service.
pub fn share_out(demand: Demand, loads: [Mix]) -> Placement {
  dealt = racks_of(demand, loads)
  shares = List.filled_by(demand.extras.size, rank => fair_shares(demand, rank, dealt))
  racks = List.filled_by(demand.zones, zone => {
    repack(dealt[zone], Backlog { ..copy demand.backlog, counts: shares.map(it => it[zone]) })
  })

  // The first zones are the largest.
  placement_of(demand, racks.sorted_by(rack => -rack.size))
}

fn racks_of(demand: Demand, loads: [Mix]) -> List<Rack> {
  var racks = List.filled(demand.zones, List<Mix>())
  for position, load in loads { racks[position % demand.zones].push(load) }
  racks
}

// How many of the service's copies each zone should have, as near as can be to what it was dealt.
fn fair_shares(demand: Demand, rank: Size, racks: [Rack]) -> List<Int> {
  var shares = racks.map(rack => rack.sum(load => load[rank]))
  for _ in 0..demand.excess(rank, shares) {
    var fullest = 0, emptiest = 0
    for zone, share in shares {
      if share > shares[fullest] { fullest = zone }
      if share < shares[emptiest] { emptiest = zone }
    }

    shares[fullest] -= 1
    shares[emptiest] += 1
  }

  shares
}

// Loads a zone's share, keeping as much of its rack as it can.
fn repack(rack: Rack, share: Backlog) -> Rack {
  var left = copy share, kept = List<Mix>()
  for load in rack {
    if not left.is_empty() { kept.push(left.load_machine(load)) }
  }

  if left.is_empty() { kept } else { shorter(kept + greedy(left), greedy(share)) }
}

fn placement_of(demand: Demand, racks: [Rack]) -> Placement {
  var size = smallest_for(racks.sum(rack => rack.size), demand.zones).size, bundles = List<Bundle>()
  for zone, rack in racks {
    for row, load in rack {
      home = row * demand.zones + zone
      size = max(size, home + 1)
      for rank, count in load {
        if count > 0 { bundles.push(Bundle { rank, count, home }) }
      }
    }
  }

  Placement { zones: demand.zones, size, bundles }
}
