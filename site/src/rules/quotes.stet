// What the same requirements cost on each size of machine.
import ./catalog { Model, Offer }
import ./plan { Outcome, Requirements, is_outcome_for, recommend }
import ./workload { Service }

// Other files can't build one, so no plan is ever shown or priced under another size's name.
pub type Quote {
  pub readonly offer: Offer,
  pub readonly requirements: Requirements,
  pub readonly outcome: Outcome,
}
  claim is_outcome_for(@outcome, @requirements, @offer.size)

pub fn Quote.new(offer: Offer, requirements: Requirements) -> Quote {
  claim result.offer == offer and result.requirements == requirements

  Quote { offer, requirements, outcome: recommend(requirements, offer.size) }
}

pub fn quote_each(offers: [Offer], requirements: Requirements) -> List<Quote> {
  claim result.size == offers.size
  claim every i, quote in result {
    quote.offer == offers[i] and quote.requirements == requirements
  }

  offers.map(offer => Quote(offer, requirements))
}

pub fn quote_for(model: Model, quotes: [Quote]) -> read Quote? {
  claim match result {
    some(quote) => quote.offer.model == model and quotes.has(quote)
    none => every quote in quotes { quote.offer.model != model }
  }

  quotes.first_where(quote => quote.offer.model == model)
}

// The cost of the recommended count for a month, or none if a copy is too large for the size.
pub fn Quote.cost(self) -> Int? {
  claim match @outcome {
    :planned(plan) => result is some(cost) and cost == plan.cluster.size * @offer.price
    :too_large(_) => result is none
  }

  :planned(plan) = @outcome else return none
  plan.cluster.size * @offer.price
}

// The position of a size that every copy fits on, and that no other such size undercuts.
pub fn cheapest(quotes: [Quote]) -> Size? {
  claim match result {
    some(best) => quotes[best].outcome is :planned(picked) and every other in quotes {
      if other.outcome is :planned(plan) {
        picked.cluster.size * quotes[best].offer.price <= plan.cluster.size * other.offer.price
      }
    }
    none => every quote in quotes { quote.outcome is :too_large(_) }
  }

  lowest(quotes.map(quote => quote.cost()))
}

// The position of a cost that no other undercuts.
fn lowest(costs: [Int?]) -> Size? {
  claim match result {
    some(best) => costs[best] is some(least) and every cost in costs { least <= (cost else least) }
    none => every cost in costs { cost is none }
  }

  var best: Size? = none, least = 0
  for position, known in costs {
    invariant if best is some(found) { found < position and costs[found] == least }

    cost = known else continue
    if best is none or cost < least { (best, least) = (position, cost) }
  }

  best
}

// Whether a copy of the service is too large for every size.
pub fn fits_nowhere(service: Service, quotes: [Quote]) -> Bool {
  claim result == every quote in quotes {
    usable = quote.requirements.overhead.room_in(quote.offer.size)
    quote.requirements.services.has(service)
      and (service.need.cpu > usable.cpu or service.need.memory > usable.memory)
  }

  quotes.all(quote => quote.outcome is :too_large(named) and named.has(service))
}
