// What the same requirements cost on each size of machine.
import ./catalog { Offer }
import ./plan { Outcome, Requirements, recommend }
import ./workload { Service }

pub data Quote { offer: Offer, outcome: Outcome }

pub fn quote_each(offers: [Offer], requirements: Requirements) -> List<Quote> {
  offers.map(offer => Quote { offer, outcome: recommend(requirements, offer.size) })
}

// The cost of the recommended count for a month, or none if a copy is too large for the size.
pub fn Quote.cost(self) -> Int? {
  :planned(plan) = @outcome else return none
  plan.cluster.size * @offer.price
}

pub fn cheapest(quotes: [Quote]) -> Size? { lowest(quotes.map(quote => quote.cost())) }

// The position of a cost that no other undercuts.
fn lowest(costs: [Int?]) -> Size? {
  claim match result {
    some(best) => costs[best] is some(least) and every cost in costs { least <= (cost else least) }
    none => every cost in costs { cost is none }
  }

  var best: Size? = none, least = 0
  for position, known in costs {
    invariant if best is some(found) { found < position and costs[found] == least }

    cost = known else continue
    if best is none or cost < least { (best, least) = (position, cost) }
  }

  best
}

// Whether a copy of the service is too large for every size.
pub fn fits_nowhere(service: Service, quotes: [Quote]) -> Bool {
  quotes.all(quote => quote.outcome is :too_large(named) and named.has(service))
}
