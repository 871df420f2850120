import ./catalog { Catalog }
import ./fixtures { requiring, service }
import ./resources { Resources }

const prices = Catalog {
  per_core: 23_00,
  per_gib: 3_00,
  custom_size: Resources { cpu: 6000, memory: 7500 },
  custom_price: 99_50,
}

fn quotes_for(services: [Service]) -> List<Quote> {
  offers = [
    prices.offer(:listed(:compute, 2)), prices.offer(:listed(:general, 8)), prices.offer(:custom),
  ]
  quote_each(offers, requiring(services))
}

test "a listed size is priced by its cores and its memory" {
  offer = prices.offer(:listed(:memory, 4))
  expect (offer.name, offer.size, offer.price)
    == ("Memory 4", Resources { cpu: 4000, memory: 32_000 }, 188_00)
}

test "the custom size is on offer while it has a price, even of 0, or is the one that's picked" {
  unpriced = Catalog { ..prices, custom_price: none }
  expect unpriced.offers(:listed(:general, 8)).size == 18 and unpriced.offers(:custom).size == 19
  expect Catalog { ..prices, custom_price: each(0, 99_50) }.offers(:listed(:general, 8)).size == 19
}

test "a custom size's sum is rounded up once, and not for each resource" {
  // That's $0.023 + $0.003.
  tiny = Catalog { ..prices, custom_size: Resources { cpu: 1, memory: 1 }, custom_price: none }
  expect tiny.offer(:custom).price == 3
}

test "the cheapest quote is never a size that a copy doesn't fit" {
  quotes = quotes_for([service("api", 10, 2500, 1000)])
  expect quotes.map(quote => quote.cost()) == [none, some(11 * 280_00), some(11 * 99_50)]
  expect cheapest(quotes) == 2
}

test "a copy that's too large for every size is told from one that fits some" {
  (large, huge) = (service("large", 1, 7000, 1), service("huge", 1, 7001, 1))
  quotes = quotes_for([large, huge])
  expect cheapest(quotes) is none
  expect fits_nowhere(huge, quotes) and not fits_nowhere(large, quotes)
}

test "the quote that's shown is the one for the chosen size" {
  quotes = quotes_for([service("api", 10, 2500, 1000)])
  expect quote_for(:custom, quotes)?.cost() == 11 * 99_50
  expect quote_for(:listed(:general, 8), quotes)?.cost() == 11 * 280_00
  expect quote_for(:listed(:general, 2), quotes) is none
}
