import random
import ../rules/cluster { Zones }
import ../rules/fewest { fewest_possible }
import ../rules/fixtures { plan_for, requiring, service }
import ../rules/judgment { judge }
import ../rules/moments { outages_in_update }
import ../rules/plan { Requirements }
import ../rules/uptime { fewest_staying }
import ../rules/working { work_out }
import ../rules/workload { Service }

// The slow model of the two settings, as "Keeping copies apart" in README.md gives them. It tries
// every machine for every copy, and then every way to restart each zone's. A machine is a list of
// its copies, and has room for 7 cores and 30 GiB.
data Copy { service: Size, cpu: Int, memory: Int, is_extra: Bool, is_alone: Bool }

fn copies_of(services: [Service]) -> List<Copy> {
  var all = List<Copy>()
  for position, it in services {
    for number in 0..it.copies + (if it.surges { (it.copies + 3) / 4 } else { 0 }) {
      all.push(Copy {
        service: position,
        cpu: it.need.cpu,
        memory: it.need.memory,
        is_extra: number >= it.copies,
        is_alone: it.is_one_to_a_machine,
      })
    }
  }

  all.sorted_by(it => -it.cpu)
}

fn can_join(machine: [Copy], one: Copy) -> Bool {
  machine.sum(it => it.cpu) + one.cpu <= 7000
    and machine.sum(it => it.memory) + one.memory <= 30_000
    and not (one.is_alone and machine.any(it => it.service == one.service))
}

fn can_restart(lost: [Copy], edit running: List<List<Copy>>) -> Bool {
  next = lost.first() else return true
  for position in 0..running.size {
    if not can_join(running[position], next) or running[..position].has(running[position]) {
      continue
    }

    running[position].push(next)
    is_done = can_restart(lost[1..], edit running)
    _ = running[position].pop()
    if is_done { return true }
  }

  false
}

// Whether each zone's loss leaves enough up, and a place for each of its copies so far.
fn survives(machines: [List<Copy>], services: [Service], zones: Zones) -> Bool {
  for zone in 0..zones {
    var lost = List<Copy>(), running = List<List<Copy>>()
    for position, machine in machines {
      if position % zones == zone { lost.extend(machine) } else { running.push(machine) }
    }

    for position, it in services {
      wanted = min(it.must_stay_up, it.copies - (it.copies + zones - 1) / zones)
      down = lost.count(one => one.service == position and not one.is_extra)
      if it.copies - down < wanted { return false }
    }

    if zones > 1 and not can_restart(lost, edit running) { return false }
  }

  true
}

fn can_place(
  left: [Copy],
  edit machines: List<List<Copy>>,
  services: [Service],
  zones: Zones,
) -> Bool {
  if not survives(machines, services, zones) { return false }
  next = left.first() else return true
  for position in 0..machines.size {
    is_repeat = position >= zones and machines[position - zones] == machines[position]
    if is_repeat or not can_join(machines[position], next) { continue }
    machines[position].push(next)
    is_done = can_place(left[1..], edit machines, services, zones)
    _ = machines[position].pop()
    if is_done { return true }
  }

  false
}

fn could_work(services: [Service], zones: Zones, size: Size) -> Bool {
  var machines = List.filled(size, List<Copy>())
  can_place(copies_of(services), edit machines, services, zones)
}

fn draw_small(edit rng: random.Rng) -> Requirements {
  var services = List<Service>()
  for _ in 0..2 + rng.below(2) {
    copies = 1 + rng.below(3)
    services.push(Service {
      ..service("x", copies, 500 * (1 + rng.below(10)), 2000 * (1 + rng.below(9))),
      surges: rng.below(4) == 0,
      must_stay_up: rng.below(copies + 1),
      is_one_to_a_machine: rng.below(4) == 0,
    })
  }

  Requirements { ..requiring(services), zones: [1, 2, 3, 3, 3, 4][rng.below(6)] }
}

test "the count is the true minimum of 200 small problems, where spare machines alone miss some" {
  set_time_limit(120s)

  var rng = random.new(17), raised = 0, squeezed = 0
  for _ in 0..200 {
    wanted = draw_small(edit rng)
    found = plan_for(wanted)
    expect could_work(wanted.services, wanted.zones, found.cluster.size)
    expect not could_work(wanted.services, wanted.zones, found.cluster.size - 1)
    if found.cluster.size > found.for_room.size { raised += 1 }
    if found.spread is some(spread) and not spread.restarts.is_empty() { squeezed += 1 }
  }

  expect raised > 20 and squeezed > 20
}

test "a count is called resilient, impossible or the fewest only where the model agrees" {
  set_time_limit(120s)

  var rng = random.new(19), impossible = 0, not_shown = 0, called_fewest = 0
  for _ in 0..60 {
    wanted = draw_small(edit rng)
    found = plan_for(wanted)
    worked = work_out(found)
    is_in_reach = wanted.zones > 1
      and wanted.services.all(it => it.must_stay_up <= it.copies - it.copies.ceil_div(wanted.zones))
    for size in 1..=found.cluster.size + 1 {
      works = size >= found.cluster.size or could_work(wanted.services, wanted.zones, size)
      standing = judge(found, outages_in_update(worked, size)).standing
      expect (standing == :resilient) == (works and is_in_reach)
      if works { expect fewest_possible(found) <= size }
      if standing == :impossible { impossible += 1 }
      if standing == :not_shown { not_shown += 1 }
    }

    if fewest_possible(found) == found.cluster.size { called_fewest += 1 }
  }

  // Saying "might" every time would be true, but no use.
  expect not_shown * 10 < impossible and called_fewest > 50
}

// Services of up to `most` copies, half of which must have the most up that's possible.
fn draw_large(most: Int, smallest_part: Int, edit rng: random.Rng) -> Requirements {
  var services = List<Service>()
  for _ in 0..12 {
    copies = 2 + rng.below(most - 1)
    (cpu, memory) = (100 + rng.below(4000), 200 + rng.below(16_000))
    services.push(Service {
      ..service("x", copies, cpu / smallest_part, memory / smallest_part),
      must_stay_up: if rng.below(2) == 0 { copies } else { rng.below(copies) },
      is_one_to_a_machine: copies < most / 3 and rng.below(2) == 0,
    })
  }

  Requirements { ..requiring(services), zones: 2 + rng.below(5) }
}

test "on larger problems the count is close to the floor, and trying one fewer doesn't beat it" {
  set_time_limit(120s)

  var rng = random.new(23), above_floor = 0
  for (most, smallest_part) in [(12, 1), (60, 1), (60, 10), (500, 1), (500, 10), (500, 100)] {
    for _ in 0..4 {
      wanted = draw_large(most, smallest_part, edit rng)
      found = plan_for(wanted)
      floor = start_from(found.packing, Ranking(wanted.services), wanted.zones).floor
      expect found.cluster.size <= floor + 1 + floor / 50
      if found.cluster.size > floor { above_floor += 1 }

      // A count that's too large to squeeze may be a little high, and then one fewer can fit by
      // luck.
      if found.cluster.size > floor and found.cluster.size * wanted.zones > 2000 { continue }
      fewer = outages_in_update(work_out(found), found.cluster.size - 1)
      staying = fewest_staying(fewer.all_up)
      is_short = List.filled_by(12, i => staying[i] < wanted.services[i].kept_up(wanted.zones))
      expect not fewer.all_fit() or is_short.has(true)
    }
  }

  expect above_floor > 0
}
