// The person's inputs, and the answers that follow from them.
import ./changes { Change, ServiceChange }
import ./examples
import ./inputs { Inputs }
import ./rules/quotes { Quote, quote_each }

pub var inputs: Inputs = examples.shop

// These are values of their own, so that picking another size doesn't repeat every search.
pub live requirements = @inputs.requirements
pub live catalog = @inputs.catalog

pub live services = @requirements.services
pub live quotes = quote_each(@catalog.offers(), @requirements)

pub live chosen: Quote = @quotes.first_where(quote => quote.offer.model == @inputs.model)
  else panic("every model has a quote")

pub live cheapest: Quote? = quotes.cheapest(@quotes).map(position => @quotes[position])

pub fn change(wanted: Change) { changes.apply(edit @inputs, wanted) }

pub fn change_service(id: Int, detail: ServiceChange) { change(:service(id, detail)) }
