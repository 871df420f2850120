import random
import ../search/search { draw_copies, real_rooms }
import ./cluster { Cluster }
import ./fixtures { plan_for, requiring, service }
import ./gaps { fill_gaps }
import ./judgment { judge }
import ./machine { Machine }
import ./moments { outages_in_update }
import ./plan { Requirements, pack_tightly }
import ./resources { Resources }
import ./working { work_out }
import ./workload { Replica, Service }

// There are few amounts to draw from, so that services often differ in just one thing.
fn draw_alike(edit rng: random.Rng) -> Requirements {
  has_settings = rng.below(3) > 0
  var services = List<Service>()
  for _ in 0..2 + rng.below(5) {
    (cpu, memory) = ([500, 2000, 3000][rng.below(3)], [2000, 13_000][rng.below(2)])
    services.push(Service {
      ..service("", 1 + rng.below(5), cpu, memory),
      surges: rng.below(2) == 0,
      must_stay_up: if has_settings { rng.below(3) } else { 0 },
      is_one_to_a_machine: has_settings and rng.below(2) == 0,
    })
  }

  Requirements { ..requiring(services), zones: 1 + rng.below(6), has_even_zones: rng.below(4) == 0 }
}

fn gaps_on(machines: [Machine]) -> List<Resources> { machines.map(it => it.free) }

// Another order seldom changes a count, so this also compares what's left on each machine.
test "neither the order of the services nor their names changes a count, or what's said of one" {
  set_time_limit(120s)

  var rng = random.new(41)
  for _ in 0..400 {
    var wanted = draw_alike(edit rng)
    first = work_out(plan_for(wanted))
    rng.shuffle(edit wanted.services)
    for edit renamed in wanted.services {
      (renamed.id, renamed.name) = (rng.below(12), "{rng.below(99)}")
    }

    second = work_out(plan_for(wanted))

    expect second.steps == first.steps
    expect gaps_on(second.plan.machines()) == gaps_on(first.plan.machines())
    expect gaps_on(second.own_packing.machines) == gaps_on(first.own_packing.machines)
    for size in 1..first.plan.cluster.size {
      (before, after) = (outages_in_update(first, size), outages_in_update(second, size))
      expect judge(second.plan, after).standing == judge(first.plan, before).standing
      expect after.layouts.map(it => it.waiting.size) == before.layouts.map(it => it.waiting.size)
    }
  }
}

// Another order seldom changes how many machines there are, so this compares what's left on each.
test "the same copies are packed alike, and get the same bound, in any order" {
  set_time_limit(120s)

  var rng = random.new(37)
  for _ in 0..300 {
    var all = draw_copies(real_rooms[1], 6, 12, 8, edit rng)
    first = pack_tightly(all, real_rooms[1])
    rng.shuffle(edit all)
    second = pack_tightly(all, real_rooms[1])
    expect second.machines.map(it => it.free) == first.machines.map(it => it.free)
    expect second.at_least == first.at_least
  }
}

test "which solitary copies get a gap doesn't depend on their services' rows" {
  (pair, single) = each((0, 1), (1, 0))
  need = Resources { cpu: 1, memory: 1 }
  copies = [pair, pair, single].map(service => Replica {
    service,
    need,
    is_extra: false,
    is_solitary: true,
  })

  // The pair needs both machines, so the single copy would spoil that by taking the small one.
  var machines: List<Machine> = [Machine(need), Machine(Resources { cpu: 2, memory: 2 })]
  expect fill_gaps(edit machines, Cluster { zones: 1, size: 2 }, none, copies).is_empty()
}
