// The lemmas that lead from a checked limit to a bound on every packing.
part of bound

spec fn copies_in(load: [Replica], kind: Kind) -> Int { load.count(it => it.need == kind.need) }

spec fn weight_of(load: [Replica], kinds: [Kind]) -> Int {
  kinds.sum(kind => kind.weight * copies_in(load, kind))
}

// What the load's copies of these kinds take of a resource.
spec fn taken_by(load: [Replica], kinds: [Kind], resource: Resource) -> Int {
  kinds.sum(kind => kind.need.of(resource) * copies_in(load, kind))
}

// Whether there are enough copies of these kinds for the load, and room for them in the gap.
spec fn is_possible(load: [Replica], kinds: [Kind], gap: Resources) -> Bool {
  (every kind in kinds { copies_in(load, kind) <= kind.count })
    and taken_by(load, kinds, :cpu) <= gap.cpu
    and taken_by(load, kinds, :memory) <= gap.memory
}

// Whether no load that's possible in the gap weighs more than the limit.
spec fn is_limit(kinds: [Kind], gap: Resources, limit: Int) -> Bool {
  every load: List<Replica> {
    if is_possible(load, kinds, gap) { weight_of(load, kinds) <= limit }
  }
}

// A load is some count of the first kind, and a load of the others in the gap that's left.
proof fn split_first(load: [Replica], kinds: [Kind], gap: Resources) {
  require kinds.size > 0 and is_possible(load, kinds, gap)

  spec count = copies_in(load, kinds[0])
  claim 0 <= count <= kinds[0].most_in(gap)
  claim count * kinds[0].need.cpu <= gap.cpu and count * kinds[0].need.memory <= gap.memory
  claim is_possible(load, kinds[1..], gap_after(gap, kinds[0].need, count))
  claim weight_of(load, kinds) == count * kinds[0].weight + weight_of(load, kinds[1..])

  prove kinds == [kinds[0]] + kinds[1..]
}

proof fn counts_cover_every_load(kinds: [Kind], gap: Resources, limit: Int) {
  require kinds.size > 0
  require every tried in 0..kinds[0].most_in(gap) + 1 {
    is_limit(kinds[1..], gap_after(gap, kinds[0].need, tried), limit - tried * kinds[0].weight)
  }

  claim is_limit(kinds, gap, limit)

  prove every load: List<Replica> {
    if is_possible(load, kinds, gap) { weight_of(load, kinds) <= limit }
  } by {
    split_first(load, kinds, gap)
    count = copies_in(load, kinds[0])
    prove is_limit(
      kinds[1..],
      gap_after(gap, kinds[0].need, count),
      limit - count * kinds[0].weight,
    )
  }
}

// The most that a kind's copies in the gap could weigh beyond the rate.
spec fn most_beyond(kind: Kind, gap: Resources, rate: Rate) -> Int {
  max(kind.weight - rate.of(kind.need), 0) * kind.most_in(gap)
}

proof fn weight_is_within_estimate(load: [Replica], kinds: [Kind], gap: Resources, rate: Rate) {
  require is_possible(load, kinds, gap)
  claim weight_of(load, kinds)
    <= rate.cpu * taken_by(load, kinds, :cpu)
      + rate.memory * taken_by(load, kinds, :memory)
      + kinds.sum(kind => most_beyond(kind, gap, rate))

  if kinds.size > 0 {
    (first, count) = (kinds[0], copies_in(load, kinds[0]))
    prove (first.weight - rate.of(first.need)) * count <= most_beyond(first, gap, rate)
    weight_is_within_estimate(load, kinds[1..], gap, rate)
  }
}

proof fn estimate_is_limit(kinds: [Kind], gap: Resources, rate: Rate, limit: Int) {
  require rate.of(gap) + kinds.sum(kind => most_beyond(kind, gap, rate)) <= limit
  claim is_limit(kinds, gap, limit)

  prove every load: List<Replica> {
    if is_possible(load, kinds, gap) { weight_of(load, kinds) <= limit }
  } by {
    weight_is_within_estimate(load, kinds, gap, rate)
  }
}

spec fn are_distinct(kinds: [Kind]) -> Bool {
  every j in 0..kinds.size {
    every i in 0..j { kinds[i].need != kinds[j].need }
  }
}

// No copy is counted under two kinds, so the kinds take no more than the load does.
proof fn kinds_take_no_more(load: [Replica], kinds: [Kind], resource: Resource) {
  require are_distinct(kinds)
  claim taken_by(load, kinds, resource) <= load.sum(it => it.need.of(resource))

  if kinds.size > 0 {
    (first, rest) = (kinds[0], kinds[1..])
    others = load.filter(it => it.need != first.need)
    set_aside(load, first, resource)

    kinds_take_no_more(others, rest, resource)
  }
}

proof fn set_aside(load: [Replica], kind: Kind, resource: Resource) {
  claim load.sum(it => it.need.of(resource))
    == kind.need.of(resource) * copies_in(load, kind)
      + load.filter(it => it.need != kind.need).sum(it => it.need.of(resource))

  if load.size > 0 { set_aside(load[..load.size - 1], kind, resource) }
}

proof fn weights_add_up(a: [Replica], b: [Replica], kinds: [Kind]) {
  claim weight_of(a + b, kinds) == weight_of(a, kinds) + weight_of(b, kinds)

  if kinds.size > 0 { weights_add_up(a, b, kinds[..kinds.size - 1]) }
}

proof fn machines_carry_no_more(machines: [Machine], room: Resources, kinds: [Kind], limit: Int) {
  require is_limit(kinds, room, limit) and are_distinct(kinds)
  require every machine in machines { machine.room == room }
  require every kind in kinds { copies_in(replicas_on(machines), kind) <= kind.count }
  claim weight_of(replicas_on(machines), kinds) <= machines.size * limit

  if machines.size > 0 {
    (earlier, last) = (machines[..machines.size - 1], machines[machines.size - 1])
    prove replicas_on(machines) == replicas_on(earlier) + last.replicas

    // The last machine is within its limits, so its load is one of those that were checked.
    prove is_possible(last.replicas, kinds, room) by {
      kinds_take_no_more(last.replicas, kinds, :cpu)
      kinds_take_no_more(last.replicas, kinds, :memory)
    }

    weights_add_up(replicas_on(earlier), last.replicas, kinds)
    machines_carry_no_more(earlier, room, kinds, limit)
  }
}

proof fn limit_bounds_machines(replicas: [Replica], room: Resources, kinds: [Kind], limit: Int) {
  require limit > 0 and is_limit(kinds, room, limit) and are_distinct(kinds)
  require every kind in kinds { kind.count == copies_in(replicas, kind) }

  spec total = kinds.sum(kind => kind.weight * kind.count)
  claim need_at_least(replicas, room, total.ceil_div(limit))

  prove every machines: List<Machine> {
    if (every machine in machines { machine.room == room })
        and is_permutation(replicas_on(machines), replicas) {
      machines.size >= total.ceil_div(limit)
    }
  } by {
    prove every kind in kinds { copies_in(replicas_on(machines), kind) == kind.count }
    machines_carry_no_more(machines, room, kinds, limit)
  }
}
