import random
import ../rules/fixtures { copies }
import ../rules/packing { pack }
import ../rules/plan

const room = Resources { cpu: 12, memory: 12 }

type Side = Int where 1 <= it <= 12
type Few = Int where 1 <= it <= 3
data Batch { cpu: Side, memory: Side, count: Few }

fn copies_of(batches: [Batch]) -> List<Replica> {
  batches[..min(batches.size, 4)].flat_map(it => copies(it.count, it.cpu, it.memory))
}

fn machines_found(all: [Replica]) -> Int { pack(all, room, propose(all, room).homes).machines.size }

fn bound_shown(all: [Replica]) -> Int { plan.pack_tightly(all, room).at_least }

// The slow model, which tries every copy on every machine. `gaps` is what's free on each so far.
fn fewest_possible(
  all: [Replica],
  each: Resources = room,
  gaps: [(Int, Int)] = [],
  to_beat: Int = 99,
) -> Int {
  if gaps.size >= to_beat { return to_beat }
  need = all.first()?.need else return gaps.size

  var best = to_beat
  for machine in 0..=gaps.size {
    var after: List<(Int, Int)> = gaps
    if machine == gaps.size { after.push((each.cpu, each.memory)) }
    after[machine] = (after[machine].0 - need.cpu, after[machine].1 - need.memory)
    if after[machine].0 >= 0 and after[machine].1 >= 0 {
      best = fewest_possible(all[1..], each: each, gaps: after, to_beat: best)
    }
  }

  best
}

test "copies that want opposite resources share machines" {
  expect machines_found(copies(6, 9, 2) + copies(6, 2, 9)) == 6
}

test "copies of over half a machine get one each, and the bound knows it" {
  expect machines_found(copies(5, 7, 1)) == 5
  expect bound_shown(copies(5, 7, 1)) == 5
}

test "the bound is never above the true minimum" (batches: List<Batch>) {
  all = copies_of(batches)
  expect bound_shown(all) <= fewest_possible(all) <= machines_found(all)
}

test "no copy would have fitted on an earlier machine" (batches: List<Batch>) {
  all = copies_of(batches)
  machines = pack(all, room, propose(all, room).homes).machines
  for later, machine in machines {
    for earlier in machines[..later] {
      expect not machine.replicas.any(it => earlier.has_room_for(it))
    }
  }
}

test "the search finds the true minimum of 300 small problems, where greedy rules miss some" {
  set_time_limit(120s)

  var rng = random.new(7), missed_by_greed = 0
  for _ in 0..300 {
    var all = List<Replica>()
    for _ in 0..4 {
      all.append(copies(1 + rng.below(3), 1 + rng.below(8), 1 + rng.below(8)))
    }

    fewest = fewest_possible(all)
    expect machines_found(all) == fewest
    expect bound_shown(all) <= fewest

    backlog = backlog_of(group_by_need(all), room)
    if greedy(backlog).size > fewest { missed_by_greed += 1 }
  }

  expect missed_by_greed > 0
}

test "the bound sees that copies of different kinds can't share" {
  // The totals would fit on five machines, and each kind on four.
  expect bound_shown(copies(4, 7, 1) + copies(4, 8, 2)) == 8
}

// What the usual overhead leaves of Compute 2, General 8 and Memory 64, and two sizes at the
// limits.
pub const real_rooms: List<Resources> = [
  Resources { cpu: 1650, memory: 2800 },
  Resources { cpu: 7350, memory: 29_400 },
  Resources { cpu: 60_550, memory: 485_400 },
  Resources { cpu: 10_000_000, memory: 10_000_000 },
  Resources { cpu: 97, memory: 9_999_999 },
]

// Half of the amounts are within a thousandth of a half, a third or the like of the machine, which
// is where rounding would change how many fit.
fn amount_within(whole: Int, smallest_part: Int, edit rng: random.Rng) -> Int {
  part = whole / (2 + rng.below(smallest_part - 1))
  max(if rng.below(2) == 0 { part - 1 + rng.below(3) } else { part / 2 + rng.below(part + 1) }, 1)
}

pub fn draw_copies(
  each: Resources,
  kinds: Int,
  most: Int,
  smallest_part: Int,
  edit rng: random.Rng,
) -> List<Replica> {
  var all = List<Replica>()
  for _ in 0..kinds {
    cpu = amount_within(each.cpu, smallest_part, edit rng)
    memory = amount_within(each.memory, smallest_part, edit rng)
    all.append(copies(1 + rng.below(most), cpu, memory))
  }

  all
}

test "on real amounts, the packing and its bound both meet the true minimum of small problems" {
  set_time_limit(120s)

  var rng = random.new(11), above_plain_bound = 0
  for real in real_rooms {
    for _ in 0..60 {
      all = draw_copies(real, 4, 3, 5, edit rng)
      (found, fewest) = (plan.pack_tightly(all, real), fewest_possible(all, each: real))
      expect (found.at_least, found.machines.size) == (fewest, fewest)
      if backlog_of(group_by_need(all), real).plain_bound() < fewest { above_plain_bound += 1 }
    }
  }

  expect above_plain_bound > 20
}

test "the check confirms the search's bound on large problems, and the packing is close to it" {
  set_time_limit(120s)

  var rng = random.new(13), above_plain_bound = 0, unsettled = 0
  for real in real_rooms {
    for smallest_part in [4, 8, 16, 40] {
      all = draw_copies(real, 12, 300, smallest_part, edit rng)
      backlog = backlog_of(group_by_need(all), real)
      proposed = relaxation.round_relaxation(backlog).bound.machines
      found = plan.pack_tightly(all, real)
      expect found.at_least == max(proposed, backlog.plain_bound())
      expect found.machines.size <= found.at_least + 1
      if proposed > backlog.plain_bound() { above_plain_bound += 1 }
      if found.machines.size > found.at_least { unsettled += 1 }
    }
  }

  expect above_plain_bound > 0 and unsettled > 0
}
