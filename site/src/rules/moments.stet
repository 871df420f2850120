// Where the copies are during an update, and between updates.
import ./layout { Outages, is_without_extras }
import ./working { Working }

// What happens on `size` machines, at one moment or the other. A count that's enough leaves room
// for the extra copies between updates too. A smaller one is packed as tightly as it can be.
pub fn outages_at(working: Working, size: Size, is_updating: Bool) -> Outages {
  claim result.cluster.zones == working.plan.cluster.zones and result.cluster.size == size
  claim result.packing == if is_updating { working.plan.packing } else { working.ordinary }

  plan = working.plan
  if is_updating { return plan.outages(size) }
  if size < plan.cluster.size { return plan.fit(working.ordinary, size) }
  plan.outages(size).without_extras(working.ordinary)
}

// At the recommended count or above, with that zone lost or with none, starting an update only adds
// extra copies to each machine. They all find room, unless the only zone is lost.
pub proof fn an_update_moves_no_running_copy(working: Working, size: Size, lost: Size?) {
  require size >= working.plan.cluster.size
  require if lost is some(zone) { zone < working.plan.cluster.zones }

  spec before = outages_at(working, size, false).layout_with(lost)
  spec during = outages_at(working, size, true).layout_with(lost)
  claim is_without_extras(before, during)
  claim if lost is none or working.plan.cluster.zones > 1 { during.waiting.is_empty() }
}
