// What can be said for certain about a layout that leaves copies out, and about a count that does.
import ./cluster { Cluster }
import ./layout { Layout, Outages, is_layout_of }
import ./machine { Machine, keep_solitary_apart, replicas_on, solitary_copies_in }
import ./packing { Packing }
import ./workload { max_services }

part proofs/fitting

// The running machines that the packing's copies are known to need, for their room or because a
// service that's one to a machine has that many.
pub fn machines_needed(packing: Packing) -> Int {
  claim result >= packing.at_least
  claim result == packing.at_least or any service in 0..max_services {
    solitary_copies_in(replicas_on(packing.machines), service) == result
  }

  copies = packing.machines.flat_map(it => it.replicas)
  var needed = packing.at_least
  for service in 0..max_services {
    invariant needed == packing.at_least
      or any earlier in 0..service { solitary_copies_in(copies, earlier) == needed }

    needed = max(needed, copies.count(it => it.is_solitary and it.service == service))
  }

  needed
}

// The search's packing may not be the tightest. If it leaves copies out, and the bound doesn't rule
// out a better one, they `might_fit`.
pub type Fitting = fits | might_fit | cannot_fit

// Whether it's fair to say this of the layout.
spec fn is_true_of(fitting: Fitting, layout: Layout, packing: Packing) -> Bool {
  (copies, running) = (replicas_on(packing.machines), layout.cluster.survivors(layout.lost))
  match fitting {
    :fits => layout.waiting.is_empty() and is_permutation(replicas_on(layout.machines), copies)
    :might_fit => not layout.waiting.is_empty() and machines_needed(packing) <= running
    :cannot_fit => not layout.waiting.is_empty() and running < machines_needed(packing)
  }
}

// With that zone lost, or with none.
pub fn fitting_with(outages: Outages, lost: Size?) -> Fitting {
  require if lost is some(zone) { zone < outages.cluster.zones }
  claim is_true_of(result, outages.layout_with(lost), outages.packing)

  if outages.layout_with(lost).waiting.is_empty() { return :fits }
  running = outages.cluster.survivors(lost)
  if running < machines_needed(outages.packing) { :cannot_fit } else { :might_fit }
}

// The worst that can be said of any zone's loss, and the zones that it's said of.
pub data Resilience { worst: Fitting, zones: List<Size> }

pub fn resilience_of(outages: Outages) -> Resilience {
  claim (result.worst == :fits) == outages.all_fit()
  claim not result.zones.is_empty()
  claim every zone in result.zones {
    zone < outages.layouts.size and is_true_of(result.worst, outages.layouts[zone], outages.packing)
  }

  claim every zone in 0..outages.cluster.zones {
    fitting = fitting_with(outages, zone)
    Int(fitting) <= Int(result.worst) and result.zones.has(zone) == (fitting == result.worst)
  }

  var worst = Fitting.fits, zones = List<Size>()
  for zone in 0..outages.cluster.zones {
    fitting = fitting_with(outages, zone)
    if Int(fitting) > Int(worst) { (worst, zones) = (fitting, []) }
    if fitting == worst { zones.push(zone) }
  }

  Resilience { worst, zones }
}
