// The lemmas about any layout of a plan's copies.
part of plan

pub proof fn runs_no_more_than_its_copies(plan: Plan, layout: Layout, service: Size) {
  require is_layout_of(layout, plan.packing) and service < plan.requirements.services.size

  spec copies = plan.requirements.services[service].copies
  claim own_copies_in(replicas_on(layout.machines), service) <= copies
}

// An own copy is left out exactly when some service has fewer than its copies on the machines.
pub proof fn own_copies_are_placed_or_left_out(plan: Plan, layout: Layout) {
  require is_layout_of(layout, plan.packing)

  spec services = plan.requirements.services
  claim layout.waiting.all(it => it.is_extra) == every position, service in services {
    own_copies_in(replicas_on(layout.machines), position) == service.copies
  }

  prove every position, service in services {
    own_copies_in(replicas_on(layout.machines), position) + own_copies_in(layout.waiting, position)
      == service.copies
  }

  prove every replica in layout.waiting { replica.service < services.size }
  if layout.waiting.first_where(it => not it.is_extra) is some(own) {
    prove own_copies_in(layout.waiting, own.service) > 0
  }
}

// `packing` is of the plan's copies, with or without the extra ones.
pub proof fn no_layout_doubles_up(plan: Plan, layout: Layout, packing: Packing) {
  require is_layout_of(layout, packing)
  require every replica in replicas_on(packing.machines) {
    replicas_on(plan.packing.machines).has(replica)
  }

  spec services = plan.requirements.services
  claim every position, service in services {
    if service.is_one_to_a_machine {
      every machine in layout.machines { machine.replicas.count(it => it.service == position) <= 1 }
    }
  }

  // The plan's packing has only copies of these services, so the layout has too.
  prove every replica in replicas_on(layout.machines) {
    replica.service < services.size
      and replica.is_solitary == services[replica.service].is_one_to_a_machine
  }

  prove every machine in layout.machines {
    every replica in machine.replicas {
      replica.service < services.size
        and replica.is_solitary == services[replica.service].is_one_to_a_machine
    }
  }

  // So counting such a service's copies is counting its solitary ones, which a layout limits.
  prove every position, service in services {
    every machine in layout.machines {
      if service.is_one_to_a_machine {
        machine.replicas.count(it => it.service == position)
          == solitary_copies_in(machine.replicas, position)
      }
    }
  }
}
