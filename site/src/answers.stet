// What the inputs that are shown come to on each size of machine.
import ./rules/quotes { Quote, quote_each, quote_for }
import ./sheet

// The listed sizes are quoted apart, so that a change to the custom one doesn't repeat their
// searches.
live offers = sheet.catalog.offers(sheet.inputs.model)
live listed_offers = @offers.filter(offer => offer.model != :custom)
live custom_offers = @offers.filter(offer => offer.model == :custom)
live listed_quotes = quote_each(@listed_offers, sheet.requirements)

pub live quotes = @listed_quotes + quote_each(@custom_offers, sheet.requirements)

pub live chosen: Quote =
  quote_for(sheet.inputs.model, @quotes) else panic("every model has a quote")

pub live cheapest: Quote? = quotes.cheapest(@quotes).map(position => @quotes[position])
