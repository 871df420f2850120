// Names the copies that don't fit on the chosen size of machine.
import ../answers
import ../inputs { label_of }
import ../rules/catalog { Offer }
import ../rules/quotes { fits_nowhere }
import ../rules/resources { Resource, Resources }
import ../rules/workload { Service }
import ../sheet
import ../words

pub view TooLarge(offer: Offer, services: [Service]) {
  live room = sheet.requirements.overhead.room_in(offer.size)

  <section class="too-large" role="alert">
    <h2>"No number of {offer.name} machines is enough"</h2>
    <p>
      "A copy can't be split between machines, and the overhead leaves {words.both(@room)} on each."
    </p>
    <ul>
      for service in services {
        <li>
          "One copy of " <strong>{label_of(service)}</strong> " needs {excess(service, @room)}."
          if fits_nowhere(service, answers.quotes) { " It's too large for every size of machine." }
        </li>
      }
    </ul>
    if answers.cheapest is some(quote) {
      <button class="primary" on.click={sheet.change(:model(quote.offer.model))}>
        "Use {quote.offer.name}, the cheapest size that fits"
      </button>
    }
  </section>
}

fn excess(service: Service, room: Resources) -> Text {
  short = Resource.all.filter(resource => service.need.of(resource) > room.of(resource))
  short.map(resource => words.amount(service.need.of(resource), resource)).join(" and ")
}
