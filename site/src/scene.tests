import ./rules/cluster { Cluster }
import ./rules/fixtures { Cpu, Memory, drawn_service, outages_of, plan_for, requiring }

type Few = Int where 1 <= it <= 40
type Count = Int where 1 <= it <= 120
type Zone = Int where 0 <= it <= 2

test "whatever the count and the zone that's lost, each machine and copy is shown once" (
  rows: List<(Few, Cpu, Memory)>,
  size: Count,
  lost: Zone,
) {
  set_time_limit(120s)

  services = rows[..min(rows.size, 4)].map(row => drawn_service(row.0, row.1, row.2))
  plan = plan_for(requiring(services))
  outages = outages_of(plan.packing, Cluster { zones: 3, size })
  scene = Scene { layout: outages.layouts[lost], all_up: outages.all_up, size: plan.size, services }

  var shown = List.filled(services.size, 0)
  for batch in batches_of(scene.layout.waiting) { shown[batch.replica.service] += batch.count }
  for zone in 0..3 {
    units = scene.rack(zone)
    expect units.sum(unit => unit.count) == (size + 2 - zone) / 3
    for unit in units {
      expect unit.batches == batches_of(scene.layout.machines[unit.position].replicas)
      for batch in unit.batches { shown[batch.replica.service] += unit.count * batch.count }
    }
  }

  // A surge of 25% adds a copy for each four, or part of four.
  expect shown == services.map(it => it.copies + (it.copies + 3) / 4)
}
