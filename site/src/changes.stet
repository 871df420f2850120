// Each way that the person can change the inputs.
import ./inputs { Inputs }
import ./rules/resources { Resources }
import ./rules/workload { Service, max_services }

pub type ServiceChange = name(Text) | copies(Int) | cpu(Int) | memory(Int) | surges(Bool)

pub type Change = add_service | remove_service(id: Int) | service(id: Int, change: ServiceChange)

// The numbers have been checked by the fields that they came from.
pub fn apply(edit inputs: Inputs, change: Change) {
  var requirements = inputs.requirements
  match change {
    :add_service => add_service(edit requirements.services)
    :remove_service(id) => requirements.services.retain(service => service.id != id)
    :service(id, detail) => {
      for edit service in requirements.services {
        if service.id == id { change_service(edit service, detail) }
      }
    }
  }

  inputs.requirements = requirements
}

fn add_service(edit services: List<Service>) {
  for id in 0..max_services {
    if not services.any(service => service.id == id) {
      services.push(Service { id, name: "", copies: 3, need: Resources { cpu: 500, memory: 1000 } })
      return
    }
  }
}

fn change_service(edit service: Service, change: ServiceChange) {
  match change {
    :name(name) => service.name = name
    :copies(copies) => service.copies = copies
    :cpu(cpu) => service.need.cpu = cpu
    :memory(memory) => service.need.memory = memory
    :surges(surges) => service.surges = surges
  }
}
