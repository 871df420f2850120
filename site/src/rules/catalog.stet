// The sizes of machine on offer, and their prices.
import json { Json }
import ./resources { Need, Resources, unit }

pub table Family | label: Str | gib_per_core: Int {
  compute        | "Compute"  | 2
  general        | "General"  | 4
  memory         | "Memory"   | 8
}

pub const core_counts: List<Cores> = [2, 4, 8, 16, 32, 64]
pub const max_cents = 100_000_00

pub type Cores = Int where it is 2 | 4 | 8 | 16 | 32 | 64

// Every price is for a month.
pub type Cents = Int where 0 <= it <= max_cents

pub type Model = listed(family: Family, cores: Cores) | custom
pub Model is Json

// Every size is priced by the core and the GiB, unless it's the custom one and a price has been
// entered for it.
pub data Catalog { per_core: Cents, per_gib: Cents, custom_size: Need, custom_price: Cents? }

pub Catalog is Json {
  version = 2

  fn upgrade(take old: CatalogV1) -> Catalog {
    Catalog {
      per_core: old.per_core,
      per_gib: old.per_gib,
      custom_size: old.custom_size,
      custom_price: if old.has_custom { old.custom_price } else { none },
    }
  }
}

// As older links and saved inputs have it. `has_custom` says that the custom size was compared.
data CatalogV1 {
  per_core: Cents,
  per_gib: Cents,
  custom_size: Need,
  custom_price: Cents,
  has_custom: Bool = false,
}

pub CatalogV1 is Json

pub data Offer { model: Model, name: Text, size: Resources, price: Int }

// What a machine's cores and GiB come to, with the sum rounded up to a whole cent.
pub fn Catalog.price_by_parts(self, size: Resources) -> Int {
  spec exact = size.cpu * @per_core + size.memory * @per_gib
  claim (result - 1) * unit < exact <= result * unit

  (size.cpu * @per_core + size.memory * @per_gib).ceil_div(unit)
}

pub fn Catalog.offer(self, model: Model) -> Offer {
  claim result.model == model
  claim match model {
    :custom => result.size == @custom_size
      and result.price == (@custom_price else @price_by_parts(@custom_size))
    :listed(family, cores) => result.size.cpu == cores * unit
      and result.size.memory == result.size.cpu * family.gib_per_core
      and result.price * unit == result.size.cpu * @per_core + result.size.memory * @per_gib
  }

  :listed(family, cores) = model else {
    price = @custom_price else @price_by_parts(@custom_size)
    return Offer { model, name: "Custom", size: @custom_size, price }
  }

  gib = cores * family.gib_per_core
  Offer {
    model,
    name: "{family.label} {cores}",
    size: Resources { cpu: cores * unit, memory: gib * unit },
    price: cores * @per_core + gib * @per_gib,
  }
}

// The sizes to compare. Nobody is told to change to a custom size that they haven't priced.
pub fn Catalog.offers(self, picked: Model) -> List<Offer> {
  claim every offer in result { offer == @offer(offer.model) }
  claim every model: Model {
    result.any(offer => offer.model == model)
      == (model != :custom or model == picked or @custom_price is not none)
  }

  listed = Family.all.flat_map(family => core_counts.map(cores => @offer(:listed(family, cores))))
  if picked == :custom or @custom_price is not none { listed + [@offer(:custom)] } else { listed }
}
