import ./plan { Requirements, plan_for, requiring, service }
import ./working { work_out }
import ./cluster

type Few = Int where 1 <= it <= 12
type Cpu = Int where 1 <= it <= 70
type Memory = Int where 1 <= it <= 30
type More = Int where 0 <= it <= 4

test "an update's extra copies start in the gaps that are drawn between updates" (
  rows: List<(Few, Cpu, Memory)>,
  zones: cluster.Zones,
  more: More,
) {
  set_time_limit(120s)

  services = rows[..min(rows.size, 4)].map(row => service("x", row.0, row.1 * 100, row.2 * 1000))
  worked = work_out(plan_for(Requirements { ..requiring(services), zones }))
  size = worked.plan.cluster.size + more
  (before, during) = (outages_at(worked, size, false), outages_at(worked, size, true))
  for lost in [none] + during.layouts.map(it => it.lost) {
    for position, busy in during.layout_with(lost).machines {
      var started = copy before.layout_with(lost).machines[position]
      for extra in busy.replicas.filter(it => it.is_extra) {
        if started.has_room_for(extra) { started.add(extra) }
      }

      expect started.replicas.sorted_by(it => (it.service, it.is_extra))
        == busy.replicas.sorted_by(it => (it.service, it.is_extra))
    }
  }
}
