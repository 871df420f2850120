// The promises under "Stranded capacity and cost" in README.md.
import ../layout { Outages }
import ../machine { Machine }
import ../resources { Need, Resource }
import ../stranding { nothing_is_used_beyond_reach }
import ../usage { Usage, Use, stranded_by, stranded_on }
import ../working { Working }
import ./drawn { is_drawn_in_update }

// Put any further copies on the machines, with `more[i]` going on machine i. The machines that were
// working still have as much unused as the page called stranded.
pub proof fn stranded_capacity_is_never_used(
  machines: [Machine],
  needs: [Need],
  more: [List<Need>],
  resource: Resource,
) {
  require more.size == machines.size
  require every i, added in more {
    (every need in added { needs.has(need) })
      and added.sum(it => it.cpu) <= machines[i].free.cpu
      and added.sum(it => it.memory) <= machines[i].free.memory
  }

  claim machines.sum(it => stranded_on(it, needs, resource))
    <= range_list(0, machines.size).sum(i => unused_after(machines[i], more[i], resource))

  if not machines.is_empty() {
    last = machines.size - 1
    nothing_is_used_beyond_reach(machines[last].free, needs, more[last], resource)
    stranded_capacity_is_never_used(machines[..last], needs, more[..last], resource)
  }
}

spec fn unused_after(machine: Machine, added: [Need], resource: Resource) -> Int {
  if machine.replicas.is_empty() { return 0 }
  machine.free.of(resource) - added.sum(it => it.of(resource))
}

// The size table has the same figure as the drawing of the recommended count, during an update and
// with every zone up.
pub proof fn table_agrees_with_drawing(working: Working, during: Outages, resource: Resource) {
  require is_drawn_in_update(working, during) and during.cluster == working.plan.cluster

  spec plan = working.plan
  spec needs = plan.requirements.services.map(it => it.need)
  claim during.all_up.machines.sum(it => stranded_on(it, needs, resource))
    == stranded_by(plan, resource)

  loaded = plan.machines().size
  prove during.all_up.machines[loaded..].sum(it => stranded_on(it, needs, resource)) == 0
}

// A bar or a list that has every use accounts for the whole.
pub proof fn uses_add_up(usage: Usage) { claim Use.all.sum(use => usage.of(use)) == usage.total() }
