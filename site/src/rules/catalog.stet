// The sizes of machine on offer, and their prices.
import json { Json }
import ./resources { Need, Resources, unit }

pub table Family | label: Str | gib_per_core: Int {
  compute        | "Compute"  | 2
  general        | "General"  | 4
  memory         | "Memory"   | 8
}

pub const core_counts: List<Cores> = [2, 4, 8, 16, 32, 64]
pub const max_cents = 100_000_00

pub type Cores = Int where it is 2 | 4 | 8 | 16 | 32 | 64

// Every price is for a month.
pub type Cents = Int where 0 <= it <= max_cents

pub type Model = listed(family: Family, cores: Cores) | custom
pub Model is Json

// The listed sizes are priced by the core and the GiB, and the custom size has its own price.
// That size is only on offer once it `has_custom`, so that nobody is told to use one they never
// chose.
pub data Catalog {
  per_core: Cents,
  per_gib: Cents,
  custom_size: Need,
  custom_price: Cents,
  has_custom: Bool = false,
}

pub Catalog is Json

pub data Offer { model: Model, name: Text, size: Resources, price: Int }

pub fn Catalog.offer(self, model: Model) -> Offer {
  claim result.model == model
  claim match model {
    :custom => result.size == @custom_size and result.price == @custom_price
    :listed(family, cores) => result.size.cpu == cores * unit
      and result.size.memory == result.size.cpu * family.gib_per_core
      and result.price * unit == result.size.cpu * @per_core + result.size.memory * @per_gib
  }

  :listed(family, cores) = model
    else return Offer { model, name: "Custom", size: @custom_size, price: @custom_price }

  gib = cores * family.gib_per_core
  Offer {
    model,
    name: "{family.label} {cores}",
    size: Resources { cpu: cores * unit, memory: gib * unit },
    price: cores * @per_core + gib * @per_gib,
  }
}

pub fn Catalog.offers(self) -> List<Offer> {
  claim every offer in result { offer == @offer(offer.model) }
  claim every model: Model {
    result.any(offer => offer.model == model) == (model != :custom or @has_custom)
  }

  listed = Family.all.flat_map(family => core_counts.map(cores => @offer(:listed(family, cores))))
  if @has_custom { listed + [@offer(:custom)] } else { listed }
}
