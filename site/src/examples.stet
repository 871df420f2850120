// Clusters to start from. Each one is there to show a different way that capacity gets wasted.
import ./inputs { Inputs }
import ./rules/catalog { Catalog, Model }
import ./rules/cluster { Zones }
import ./rules/plan { Requirements }
import ./rules/resources { Overhead, Resources }
import ./rules/workload { Service }

const usual_overhead = Overhead { fixed: Resources { cpu: 250, memory: 1000 }, share: 5 }

// These are round numbers near what the large clouds charge on demand.
const usual_prices = Catalog {
  per_core: 23_00,
  per_gib: 3_00,
  custom_size: Resources { cpu: 24_000, memory: 96_000 },
  custom_price: none,
}

pub table Example | title: Str {
  shop            | "An online shop"
  encoding        | "Video encoding, which strands memory"
  caching         | "A cache tier, which strands cores"
  halves          | "Copies of just over half a machine"
  platform        | "A platform of ten services"
  blank           | "Start with no services"
}

pub fn Example.inputs(self) -> Inputs {
  match self {
    :shop => example(shop, :listed(:general, 8), 3)
    :encoding => example(encoding, :listed(:general, 16), 3)
    :caching => example(caching, :listed(:general, 8), 2)
    :halves => example(halves, :listed(:general, 8), 4)
    :platform => example(platform, :listed(:general, 16), 3)
    :blank => example([], :listed(:general, 8), 3)
  }
}

const shop: List<Service> = [
  service(0, "web", 6, 1000, 2000),
  service(1, "api", 8, 2000, 4000),
  service(2, "search", 4, 4000, 6000),
  in_place(service(3, "cache", 4, 500, 20_000)),
]

const encoding: List<Service> = [
  service(0, "encoder", 14, 4000, 3000),
  service(1, "thumbnails", 8, 1500, 1000),
  service(2, "uploads", 4, 500, 2000),
]

const caching: List<Service> = [
  in_place(service(0, "redis", 6, 500, 13_000)),
  service(1, "sessions", 3, 250, 8000),
  service(2, "proxy", 4, 500, 500),
]

const halves: List<Service> = [
  service(0, "monolith", 6, 4000, 12_000), service(1, "jobs", 3, 1000, 4000),
]

const platform: List<Service> = [
  service(0, "gateway", 12, 1000, 1000),
  service(1, "accounts", 8, 500, 2000),
  service(2, "orders", 16, 2000, 4000),
  service(3, "payments", 6, 1500, 3000),
  service(4, "search", 6, 4000, 24_000),
  service(5, "ranking", 8, 6000, 12_000),
  in_place(service(6, "kafka", 5, 3000, 24_000)),
  in_place(service(7, "postgres", 3, 8000, 48_000)),
  service(8, "mailer", 4, 250, 500),
  in_place(service(9, "metrics", 2, 2000, 32_000)),
]

fn in_place(updated: Service) -> Service { Service { ..updated, surges: false } }

fn service(id: Int, name: Str, copies: Int, cpu: Int, memory: Int) -> Service {
  Service { id, name, copies, need: Resources { cpu, memory } }
}

fn example(take services: List<Service>, model: Model, zones: Zones) -> Inputs {
  requirements = Requirements {
    services,
    overhead: usual_overhead,
    surge: 25,
    zones,
    has_even_zones: false,
  }

  Inputs { requirements, catalog: usual_prices, model }
}
