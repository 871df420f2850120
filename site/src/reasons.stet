// Puts each step of the working into words, and why a machine strands what it does.
import ./inputs { label_of }
import ./rules/cluster { Cluster, Zones, smallest_for }
import ./rules/fewest { fewest_possible }
import ./rules/judgment { Shortfall }
import ./rules/plan { Plan }
import ./rules/resources { Resources }
import ./rules/working { Stage, Step, total_need }
import ./rules/workload { Service }
import ./words

pub table title_of(stage: Stage) -> Str {
  :naive        => "Add it all up"
  :overhead     => "Subtract the overhead"
  :whole_copies => "Pack whole copies"
  :updates      => "Roll out an update"
  :zone_loss    => "Lose a zone"
  :even_zones   => "Even out the zones"
  :apart        => "Keep copies apart"
}

pub fn reason_for(step: Step, plan: Plan) -> Text {
  services = plan.requirements.services
  match step.stage {
    :naive => {
      (cpu, memory) = (total_need(services, :cpu), total_need(services, :memory))
      "The copies need {words.amount(cpu, :cpu)} and {words.amount(memory, :memory)}. {shares(plan, plan.size)}"
    }
    :overhead =>
      "Each machine has {words.both(plan.packing.room)} left. {shares(plan, plan.packing.room)}"
    :whole_copies if step.added > 0 =>
      "A copy can't be split between machines, so some gaps go unused."
    :whole_copies => "A copy can't be split between machines, but they all still fit."
    :updates => surge_reason(plan)
    :zone_loss => {
      cluster = Cluster { ..plan.cluster, size: step.machines }
      "Zones of {zone_sizes(cluster)} leave {words.machines(cluster.survivors(0))} when the largest is down."
    }
    :even_zones => "Each zone gets {words.machines(plan.for_room.size_of_zone(0))}."
    :apart => apart_reason(step, plan)
  }
}

// How many machines of this size the totals come to. The shares are rounded up, so that one that's
// just over a whole number doesn't read as that number.
fn shares(plan: Plan, each: Resources) -> Text {
  services = plan.requirements.services
  by_cpu = (total_need(services, :cpu) * 100).ceil_div(each.cpu)
  by_memory = (total_need(services, :memory) * 100).ceil_div(each.memory)
  "That's {words.decimal(by_cpu, places: 2)} by processors and {words.decimal(by_memory, places: 2)} by memory."
}

fn surge_reason(plan: Plan) -> Text {
  extra = plan.requirements.services.sum(service => service.extra_copies(plan.requirements.surge))
  if extra == 0 {
    return "Every service is updated in place, with no extra copies."
  }

  "Updating every service at once starts {extra.with_noun("extra copy", "extra copies")}."
}

fn apart_reason(step: Step, plan: Plan) -> Text {
  (services, zones) = (plan.requirements.services, plan.cluster.zones)
  var aims = List<Text>()
  spread = services.filter(it => it.kept_up(zones) > 0).map(label_of)
  if not spread.is_empty() {
    aims.push("no zone has too many copies of {words.either(spread)}")
  }

  solitary = services.filter(it => it.is_one_to_a_machine).map(label_of)
  if not solitary.is_empty() {
    aims.push("no machine has two copies of {words.either(solitary)}")
  }

  aim = aims.join(", and ")
  if aims.is_empty() {
    return "No layout could keep up any of the copies that you asked for."
  }

  if step.added == 0 { return "The same machines can be laid out so that {aim}." }

  restarts = if zones > 1 { ", and a lost zone's still need somewhere to restart" } else { "" }
  cause = services.filter_map(it => sole_cause(it, plan)).first()
    else "The copies pack less tightly when {aim}{restarts}."
  if plan.requirements.has_even_zones and zones > 1 {
    "{cause} The zones stay even."
  } else {
    cause
  }
}

// Why the service would need the plan's whole count even if it were the only one, if it would.
fn sole_cause(service: Service, plan: Plan) -> Text? {
  (name, zones) = (label_of(service), plan.cluster.zones)
  extra = service.extra_copies(plan.requirements.surge)
  copies = service.copies + extra
  if service.is_one_to_a_machine and comes_to_the_count(smallest_for(copies, zones).size, plan) {
    moment = if extra > 0 { " in an update" } else { "" }
    outage = if zones > 1 { " with any zone down" } else { "" }
    return "With one to a machine, the {copies} copies of {name}{moment} need {copies} machines running{outage}."
  }

  zones_needed = service.zones_needed(zones)
  if not comes_to_the_count(zones_needed, plan) { return none }
  "Keeping {service.kept_up(zones)} of {name} up takes machines in {zones_needed} zones."
}

fn comes_to_the_count(size: Size, plan: Plan) -> Bool {
  least = Cluster { ..plan.cluster, size }
  plan.cluster == if plan.requirements.has_even_zones { least.evened() } else { least }
}

fn zone_sizes(cluster: Cluster) -> Text {
  List.filled_by(cluster.zones, zone => cluster.size_of_zone(zone).with_commas()).join(" + ")
}

// Says how good the packing is known to be, or if a setting is on, the count.
pub fn tightness(plan: Plan) -> Text {
  if plan.requirements.has_setting() { return tightness_apart(plan) }
  found = words.machines(plan.packing.machines.size)
  if plan.packing.at_least >= plan.packing.machines.size {
    "The update's packing uses {found}, and no packing could use fewer."
  } else {
    "The update's packing uses {found}. A longer search might find a tighter one, but none with fewer than {plan.packing.at_least.with_commas()}."
  }
}

fn tightness_apart(plan: Plan) -> Text {
  count = "With copies kept apart{if plan.requirements.has_even_zones { " in even zones" } else { "" }}, it takes {words.machines(plan.cluster.size)}"
  fewest = fewest_possible(plan)
  if fewest == plan.cluster.size {
    "{count}, and no layout could use fewer."
  } else {
    "{count}. A longer search might find a smaller count, but none below {fewest.with_commas()}."
  }
}

// What was asked of a service, and the most that's possible in so many zones.
pub fn too_much(service: Service, zones: Zones) -> Text {
  most = service.most_staying(zones)
  limit = if most == 0 { "none" } else { "at most {most}" }
  "You asked for {service.must_stay_up} of {label_of(service)} to stay up, but with {words.copies(service.copies)} in {zones.with_noun("zone", "zones")}, {limit} can."
}

// Names a service that has too few staying up on a count whose machines are in so many zones.
pub fn falling_short(shortfall: Shortfall, zones: Zones) -> Text {
  service = shortfall.service
  if service.must_stay_up > service.most_staying(zones) { return too_much(service, zones) }
  "You asked for {service.must_stay_up} of {label_of(service)} to stay up, but this layout keeps {shortfall.staying}."
}

// Why a machine strands these amounts, or none if it strands nothing.
pub fn stranding(cpu: Int, memory: Int) -> Text? {
  (cores, gib) = (words.amount(cpu, :cpu), words.amount(memory, :memory))
  match (cpu > 0, memory > 0) {
    (false, false) => none
    (false, true) =>
      "The processors run out first, so no further copies could use {gib} of its memory."
    (true, false) =>
      "The memory runs out first, so no further copies could use {cores} of its processors."
    (true, true) => "Some services are short of processors here and the rest of memory, so no further copies could use {cores} or {gib}."
  }
}
