import ./bound { Weighing, Weight }
import ./cluster { Cluster }
import ./fixtures { outages_of }
import ./resources { Need, Resources }
import ./workload { Replica }

// It takes 6 machines, since no 4 is put with a 6. The tightest takes 4, as the weighing shows.
fn loose_packing() -> Packing {
  needs: List<Need> = [6, 6, 6, 5, 5, 4, 4, 4].map(cpu => Need(Resources { cpu, memory: 1 }))
  all = needs.map(need => Replica { service: 0, need, is_extra: false })
  weighing = Weighing { weights: Map.of(needs, need => (need, Weight(need.cpu))), limit: 10 }
  packing.pack(all, Resources { cpu: 10, memory: 10 }, [0, 1, 2, 3, 3, 4, 4, 4], weighings: [
    weighing,
  ])
}

fn on_machines(size: Size) -> Outages { outages_of(loose_packing(), Cluster { zones: 3, size }) }

test "only a count that's below the bound is said not to fit" {
  // Zones of 2 + 2 + 1 leave 3 machines or 4.
  expect [0, 1, 2].map(zone => fitting_with(on_machines(5), zone))
    == [:cannot_fit, :cannot_fit, :might_fit]
  expect fitting_with(on_machines(3), none) == :cannot_fit
  expect fitting_with(on_machines(6), none) == :fits
}

test "a count is judged by its worst zones" {
  expect resilience_of(on_machines(5)) == Resilience { worst: :cannot_fit, zones: [0, 1] }
  expect resilience_of(on_machines(9)) == Resilience { worst: :fits, zones: [0, 1, 2] }

  // Zones A and B both leave 5 machines. B's two 4s go in the gaps, but only one of A's 5s does.
  expect resilience_of(on_machines(8)) == Resilience { worst: :might_fit, zones: [0] }
}
