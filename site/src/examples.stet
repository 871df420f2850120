// Clusters to start from. Each one is there to show a different way that capacity gets wasted.
import ./inputs { Inputs }
import ./rules/catalog { Catalog, Model }
import ./rules/cluster { Zones }
import ./rules/plan { Requirements }
import ./rules/resources { Overhead, Resources }
import ./rules/workload { Service }

const usual_overhead = Overhead { fixed: Resources { cpu: 250, memory: 1000 }, share: 5 }

// These are round numbers near what the large clouds charge on demand.
const usual_prices = Catalog {
  per_core: 23_00,
  per_gib: 3_00,
  custom_size: Resources { cpu: 24_000, memory: 96_000 },
  custom_price: 840_00,
}

pub const shop = example(
  [
    service(0, "web", 6, 1000, 2000),
    service(1, "api", 8, 2000, 4000),
    service(2, "search", 4, 4000, 6000),
    Service { ..service(3, "cache", 4, 500, 20_000), surges: false },
  ],
  :listed(:general, 8),
  3,
)

fn service(id: Int, name: Str, copies: Int, cpu: Int, memory: Int) -> Service {
  Service { id, name, copies, need: Resources { cpu, memory } }
}

fn example(take services: List<Service>, model: Model, zones: Zones) -> Inputs {
  requirements = Requirements {
    services,
    overhead: usual_overhead,
    surge: 25,
    zones,
    has_even_zones: false,
  }

  Inputs { requirements, catalog: usual_prices, model }
}
