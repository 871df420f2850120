import random
import ./cluster
import ./fixtures { Cpu, Memory, drawn_service, plan_for, requiring, service }
import ./layout { Layout }
import ./plan { Requirements }
import ./working { work_out }
import ./workload { Replica, Service }

type Few = Int where 1 <= it <= 12
type More = Int where 0 <= it <= 4

test "an update's extra copies start in the gaps that are drawn between updates" (
  rows: List<(Few, Cpu, Memory)>,
  zones: cluster.Zones,
  more: More,
) {
  set_time_limit(120s)

  services = rows[..min(rows.size, 4)].map(row => drawn_service(row.0, row.1, row.2))
  worked = work_out(plan_for(Requirements { ..requiring(services), zones }))
  size = worked.plan.cluster.size + more
  during = outages_in_update(worked, size)
  before = outages_between(worked, during)
  for lost in [none] + during.layouts.map(it => it.lost) {
    for position, busy in during.layout_with(lost).machines {
      var started = copy before.layout_with(lost).machines[position]
      for extra in busy.replicas.filter(it => it.is_extra) {
        if started.has_room_for(extra) { started.add(extra) }
      }

      expect started.replicas.sorted_by(it => (it.service, it.is_extra))
        == busy.replicas.sorted_by(it => (it.service, it.is_extra))
    }
  }
}

// The slow model of README.md's rule that own copies come before extra ones. A machine has room for
// 7 cores and 30 GiB.
fn fits_beside(replica: Replica, others: [Replica]) -> Bool {
  others.sum(it => it.need.cpu) + replica.need.cpu <= 7000
    and others.sum(it => it.need.memory) + replica.need.memory <= 30_000
    and not (replica.is_solitary and others.any(it => it.service == replica.service))
}

fn own_missing(drawn: Layout) -> Int { drawn.waiting.count(it => not it.is_extra) }

// With a zone down, the extra copies that were running outside it have no place to give up.
fn expect_own_first(drawn: Layout, all_up: Layout) {
  for position, machine in drawn.machines {
    if drawn.lost == position % drawn.cluster.zones { continue }
    var fixed = machine.replicas.filter(it => not it.is_extra)
    if drawn.lost is not none {
      fixed.append(all_up.machines[position].replicas.filter(it => it.is_extra))
    }

    for replica in drawn.waiting {
      expect not fits_beside(replica, if replica.is_extra { machine.replicas } else { fixed })
    }
  }
}

fn draw_requirements(edit rng: random.Rng) -> Requirements {
  has_settings = rng.below(2) == 0
  var services = List<Service>()
  for _ in 0..=rng.below(4) {
    services.push(Service {
      ..service("x", 1 + rng.below(6), 100 + 100 * rng.below(45), 1000 + 1000 * rng.below(18)),
      surges: rng.below(4) > 0,
      must_stay_up: if has_settings { rng.below(3) } else { 0 },
      is_one_to_a_machine: has_settings and rng.below(3) == 0,
    })
  }

  Requirements { ..requiring(services), surge: 25 + 25 * rng.below(4), zones: 1 + rng.below(6) }
}

test "at every count and on every tab, own copies come first, and what fitted is unchanged" {
  set_time_limit(120s)

  var rng = random.new(29), helped_all_up = 0, helped_restarts = 0
  for _ in 0..200 {
    worked = work_out(plan_for(draw_requirements(edit rng)))
    for size in 1..=worked.plan.cluster.size {
      (during, plain) = (outages_in_update(worked, size), baseline_outages(worked.plan, size))
      expect own_missing(during.all_up) <= own_missing(outages_between(worked, during).all_up)
      for lost in [none] + during.layouts.map(it => it.lost) {
        (drawn, before) = (during.layout_with(lost), plain.layout_with(lost))
        expect_own_first(drawn, during.all_up)
        if before.waiting.is_empty() { expect drawn == before }
        if own_missing(drawn) < own_missing(before) {
          if lost is none { helped_all_up += 1 }
          if during.all_up == plain.all_up { helped_restarts += 1 }
        }
      }
    }
  }

  expect helped_all_up > 100 and helped_restarts > 100
}

test "a smaller count is drawn from its update if it's called resilient, and else packed tightly" {
  set_time_limit(120s)

  var rng = random.new(31), resilient = 0, fit_but_fell_short = 0
  for _ in 0..100 {
    worked =
      work_out(plan_for(Requirements { ..draw_requirements(edit rng), has_even_zones: true }))
    for size in 1..worked.plan.cluster.size {
      during = outages_in_update(worked, size)
      before = outages_between(worked, during)
      if judge(worked.plan, during).standing != :resilient {
        tight = worked.plan.arrange_on_fewer(worked.own_packing, size)
        expect before == tight.lose_each_zone(worked.own_packing)
        if during.all_fit() { fit_but_fell_short += 1 }
        continue
      }

      resilient += 1
      for lost in [none] + during.layouts.map(it => it.lost) {
        own = during.layout_with(lost).machines
          .map(it => it.replicas.filter(one => not one.is_extra))
        expect before.layout_with(lost).machines.map(it => it.replicas) == own
      }
    }
  }

  expect resilient > 20 and fit_but_fell_short > 5
}
