import ./cluster { Zones }
import ./moments { outages_between, outages_in_update }
import ./fixtures { Cpu, Memory, drawn_service, no_overhead, plan_for, requiring, scaled_service }
import ./plan { Requirements }
import ./resources { Need, Percent }
import ./working { work_out }
import ./workload { Copies, Staying }

type Few = Int where 1 <= it <= 12
type Asked = Int where 0 <= it <= 13
type Count = Int where 1 <= it <= 30

data Row { copies: Few, cpu: Cpu, memory: Memory, asked: Asked, is_solitary: Bool, surges: Bool }

fn services_from(rows: [Row]) -> List<Service> {
  rows[..min(rows.size, 4)].map(row => Service {
    ..drawn_service(row.copies, row.cpu, row.memory),
    surges: row.surges,
    must_stay_up: row.asked,
    is_one_to_a_machine: row.is_solitary,
  })
}

// The service's own copies on the machines that aren't in the zone, counted from the layout.
fn outside(layout: Layout, position: Size, zone: Size) -> Int {
  var count = 0
  for place, machine in layout.machines {
    if place % layout.cluster.zones == zone { continue }
    count += machine.replicas.count(it => it.service == position and not it.is_extra)
  }

  count
}

test "the recommended count and any larger one keep both settings, and no count doubles up" (
  rows: List<Row>,
  zones: Zones,
  has_even_zones: Bool,
  tried: Count,
  is_updating: Bool,
) {
  set_time_limit(120s)

  services = services_from(rows)
  worked = work_out(plan_for(Requirements { ..requiring(services), zones, has_even_zones }))
  expect worked.steps.all(step => step.added >= 0)

  recommended = worked.plan.cluster.size
  for size in [recommended, tried] {
    during = outages_in_update(worked, size)
    outages = if is_updating { during } else { outages_between(worked, during) }
    for position, wanted in services {
      for layout in outages.layouts + [outages.all_up] {
        on_each =
          layout.machines.map(machine => machine.replicas.count(it => it.service == position))
        if wanted.is_one_to_a_machine { expect on_each.all(count => count <= 1) }
        if size >= recommended and (zones > 1 or layout.lost is none) {
          expect on_each.sum()
            == wanted.copies + wanted.extra_copies(if is_updating { 25 } else { 0 })
        }
      }

      most = wanted.copies - (wanted.copies + zones - 1) / zones
      if size >= recommended {
        for zone in 0..zones {
          expect outside(outages.all_up, position, zone) >= min(wanted.must_stay_up, most)
        }
      }
    }
  }
}

test "any amounts and settings within the limits get a count, which passes its check" (
  rows: List<(Copies, Need, Staying, Bool)>,
  size: Need,
  surge: Percent,
  zones: Zones,
  has_even_zones: Bool,
) {
  set_time_limit(120s)

  services = rows[..min(rows.size, 12)].map(((copies, need, must_stay_up, is_one_to_a_machine)) => {
    Service { ..scaled_service(copies, need, size), must_stay_up, is_one_to_a_machine }
  })

  requirements = Requirements { services, overhead: no_overhead, surge, zones, has_even_zones }
  found = plan_for(requirements, size: size)
  expect found.cluster.size >= found.for_room.size
}
