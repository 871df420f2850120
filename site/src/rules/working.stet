// The steps that lead from the naive total to a plan's count.
import ./cluster { sparing_a_zone }
import ./machine { replicas_on }
import ./packing { Packing, pack_in_order }
import ./plan { Plan, pack_tightly }
import ./resources { Resource, Resources }
import ./workload { Service, are_copies_of }

pub type Stage = naive | overhead | whole_copies | updates | zone_loss | even_zones | apart

// The count after a stage, and how many machines that stage has added.
pub data Step { key stage: Stage, machines: Int, added: Int }

// `own_packing` is a tight packing of the services' own copies, without an update's extra ones.
pub type Working {
  pub readonly plan: Plan,
  pub readonly own_packing: Packing,
  pub readonly steps: List<Step>,
}
  claim @own_packing.room == @plan.packing.room
  claim is_permutation(
    replicas_on(@own_packing.machines),
    replicas_on(@plan.packing.machines).filter(it => not it.is_extra),
  )

pub fn work_out(plan: Plan) -> Working {
  claim result.plan == plan
  claim result.steps.last()?.machines == plan.cluster.size
  claim result.steps.sum(step => step.added) == plan.cluster.size
  claim result.steps.size >= 4 and result.steps[0].stage == :naive
  claim (result.steps.last()?.stage == :apart) == plan.requirements.has_setting()
  claim every step in result.steps {
    is_count_after(step.machines, step.stage, plan, result.own_packing)
  }

  // An update that starts no extra copies adds no machine.
  claim if plan.requirements.services.all(it => it.extra_copies(plan.requirements.surge) == 0) {
    every step in result.steps { step.stage != :updates or step.added == 0 }
  }

  // Between updates, each service has just its own copies, on the same size of machine.
  claim result.own_packing.room == plan.packing.room
  claim are_copies_of(replicas_on(result.own_packing.machines), plan.requirements.services, 0)

  (services, zones) = (plan.requirements.services, plan.requirements.zones)
  own_packing = pack_own_copies(plan)

  var steps = List<Step>()
  add_step(edit steps, :naive, by_totals(services, plan.size))
  add_step(edit steps, :overhead, by_totals(services, plan.packing.room))
  add_step(edit steps, :whole_copies, own_packing.machines.size)
  add_step(edit steps, :updates, plan.packing.machines.size)
  if zones > 1 {
    add_step(edit steps, :zone_loss, sparing_a_zone(plan.packing.machines.size, zones).size)
    if plan.requirements.has_even_zones { add_step(edit steps, :even_zones, plan.for_room.size) }
  }

  if plan.requirements.has_setting() { add_step(edit steps, :apart, plan.cluster.size) }

  Working { plan, own_packing, steps }
}

spec fn is_count_after(count: Int, stage: Stage, plan: Plan, own_packing: Packing) -> Bool {
  (services, needed) = (plan.requirements.services, plan.packing.machines.size)
  match stage {
    :naive => just_holds_totals(count, services, plan.size)
    :overhead => just_holds_totals(count, services, plan.packing.room)
    :whole_copies => count == own_packing.machines.size
    :updates => count == needed
    :zone_loss =>
      plan.cluster.zones > 1 and count == sparing_a_zone(needed, plan.cluster.zones).size
    :even_zones => count == plan.for_room.size
    :apart => count == plan.cluster.size
  }
}

// Whether so many machines have as much as the copies need in all, and one fewer wouldn't.
spec fn just_holds_totals(count: Int, services: [Service], each: Resources) -> Bool {
  cpu = services.sum(it => it.copies * it.need.cpu)
  memory = services.sum(it => it.copies * it.need.memory)
  count * each.cpu >= cpu
    and count * each.memory >= memory
    and (count == 0 or (count - 1) * each.cpu < cpu or (count - 1) * each.memory < memory)
}

fn add_step(edit steps: List<Step>, stage: Stage, machines: Int) {
  steps.push(Step { stage, machines, added: machines - (steps.last()?.machines else 0) })
}

// What all the copies need of a resource between updates.
pub fn total_need(services: [Service], resource: Resource) -> Int {
  services.sum(service => service.copies * service.need.of(resource))
}

// The count if copies could be poured into machines like water.
fn by_totals(services: [Service], each: Resources) -> Int {
  claim just_holds_totals(result, services, each)

  if services.is_empty() { return 0 }
  max(
    total_need(services, :cpu).ceil_div(each.cpu),
    total_need(services, :memory).ceil_div(each.memory),
  )
}

// A search can do worse with fewer copies. If it does, the plan's own order is kept, so that an
// update never seems to save machines.
fn pack_own_copies(plan: Plan) -> Packing {
  claim result.room == plan.packing.room
  claim is_permutation(
    replicas_on(result.machines),
    replicas_on(plan.packing.machines).filter(it => not it.is_extra),
  )
  claim if plan.requirements.services.all(it => it.extra_copies(plan.requirements.surge) == 0) {
    result == plan.packing
  }

  copies = plan.packing.machines.flat_map(it => it.replicas)
  extra = copies.first_where(it => it.is_extra) else return plan.packing
  prove copies.count(it => it.service == extra.service and it.is_extra) > 0

  own = copies.filter(it => not it.is_extra)
  searched = pack_tightly(own, plan.packing.room)
  if searched.machines.size <= plan.packing.machines.size { return searched }
  pack_in_order(own, plan.packing.room, at_least: searched.at_least)
}
