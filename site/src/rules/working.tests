import ./fixtures {
  Cpu, Memory, drawn_service, no_overhead, plan_for, requiring, scaled_service, service,
}
import ./plan { Requirements }

type Few = Int where 1 <= it <= 20

fn counts(requirements: Requirements) -> List<Int> {
  work_out(plan_for(requirements)).steps.map(step => step.machines)
}

test "each stage adds its own machines" {
  // 25 cores are 4 machines of 8, and 4 of 7. Two copies fit on each, so it's 5, and then 7.
  api = requiring([service("api", 10, 2500, 1000)])
  expect counts(api) == [4, 4, 5, 7, 11]
  expect counts(Requirements { ..api, has_even_zones: true }) == [4, 4, 5, 7, 11, 12]
  expect counts(Requirements { ..api, zones: 1 }) == [4, 4, 5, 7]
  expect work_out(plan_for(api)).steps.map(step => step.added) == [4, 0, 1, 2, 4]
}

test "memory can be what sets the totals" {
  // 128 GiB are 4 machines of 32, and 5 of 30.
  expect counts(requiring([service("cache", 8, 100, 16_000)])) == [4, 5, 8, 10, 15]
}

test "no stage takes machines away" (rows: List<(Few, Cpu, Memory)>) {
  services = rows[..min(rows.size, 6)].map(row => drawn_service(row.0, row.1, row.2))
  expect work_out(plan_for(requiring(services))).steps.all(step => step.added >= 0)
}

test "an update doesn't seem to save a machine, where the search does worse without its copy" {
  rows = [(1, 1250, 1), (5, 500, 10), (2, 2250, 2), (1, 2000, 3), (4, 750, 15)]
  var services = rows.map(row => service("x", row.0, row.1, row.2 * 1000, surges: false))
  services[0].surges = true
  found = plan_for(requiring(services))
  own = found.packing.machines.flat_map(it => it.replicas).filter(it => not it.is_extra)
  searched = pack_tightly(own, found.packing.room)
  expect (searched.machines.size, found.packing.machines.size) == (5, 4)

  own_packing = work_out(found).own_packing
  expect own_packing.machines.size == 4 and own_packing.at_least == searched.at_least
}

test "any amounts within the limits get an answer that the bound doesn't contradict" (
  rows: List<(workload.Copies, resources.Need)>,
  size: resources.Need,
  surge: resources.Percent,
) {
  set_time_limit(120s)

  services = rows[..min(rows.size, 12)].map(((copies, need)) => scaled_service(copies, need, size))
  requirements = Requirements { ..requiring(services), overhead: no_overhead, surge }
  found = plan_for(requirements, size: size)
  expect found.packing.at_least <= found.packing.machines.size

  // A check that refused every weighing would be sound, but would give less than the totals do.
  expect found.packing.at_least >= by_totals(services, size)
  expect work_out(found).steps.all(step => step.added >= 0)
}
