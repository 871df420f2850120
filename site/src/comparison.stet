// A row for each size of machine, for the table that compares them.
import fields
import ./inputs { label_of }
import ./rules/catalog { Model }
import ./rules/quotes { Quote }
import ./rules/usage { stranded_by, stranded_on }
import ./rules/workload { Service }

// A size that some copy doesn't fit has no figures, and `misfits` names those copies' services.
pub data SizeRow {
  model: Model,
  name: Text,
  cpu: Int,
  memory: Int,
  machines: Int? = none,
  stranded_cpu: Int? = none,
  stranded_memory: Int? = none,
  cost: Int? = none,
  misfits: Text = "",
}

pub SizeRow is fields.Fields

pub fn row_for(quote: Quote) -> SizeRow {
  claim result.model == quote.offer.model and result.name == quote.offer.name
  claim result.cpu == quote.offer.size.cpu and result.memory == quote.offer.size.memory
  claim match quote.outcome {
    :planned(plan) => result.machines is some(count)
      and count == plan.cluster.size
      and result.cost is some(cost)
      and cost == count * quote.offer.price
    :too_large(_) => result.machines is none and result.cost is none
  }

  claim if quote.outcome is :planned(plan) {
    needs = quote.requirements.services.map(it => it.need)
    result.stranded_cpu is some(cpu)
      and cpu == plan.machines().sum(it => stranded_on(it, needs, :cpu))
      and result.stranded_memory is some(memory)
      and memory == plan.machines().sum(it => stranded_on(it, needs, :memory))
  }

  offer = quote.offer
  row = SizeRow {
    model: offer.model,
    name: offer.name,
    cpu: offer.size.cpu,
    memory: offer.size.memory,
  }

  match quote.outcome {
    :too_large(services) => SizeRow { ..row, misfits: name_misfits(services) }
    :planned(plan) => SizeRow {
      ..row,
      machines: Int(plan.cluster.size),
      stranded_cpu: stranded_by(plan, :cpu),
      stranded_memory: stranded_by(plan, :memory),
      cost: quote.cost(),
    }
  }
}

// A row has room for one name. Picking its size lists them all.
fn name_misfits(services: [Service]) -> Text {
  first = label_of(services[0])
  if services.size == 1 { first } else { "{first} and {services.size - 1} more" }
}
