// Each way that the person can change the inputs.
import ./inputs { Inputs }
import ./rules/catalog { Model }
import ./rules/resources { Resources }
import ./rules/workload { Service, max_services }

pub type ServiceChange =
  | name(Text)
  | copies(Int)
  | cpu(Int)
  | memory(Int)
  | surges(Bool)
  | must_stay_up(Int)
  | one_to_a_machine(Bool)

pub type Change =
  | everything(Inputs)
  | add_service
  | remove_service(id: Int)
  | service(id: Int, change: ServiceChange)
  | model(Model)
  | zones(Int)
  | even_zones(Bool)
  | surge(Int)
  | overhead_cpu(Int)
  | overhead_memory(Int)
  | overhead_share(Int)
  | custom_cpu(Int)
  | custom_memory(Int)
  | custom_price(Int?)
  | per_core(Int)
  | per_gib(Int)

// The numbers have been checked by the fields that they came from.
pub fn apply(edit inputs: Inputs, change: Change) {
  var requirements = inputs.requirements
  match change {
    :everything(others) => (inputs, requirements) = (others, others.requirements)
    :add_service => add_service(edit requirements.services)
    :remove_service(id) => requirements.services.retain(service => service.id != id)
    :service(id, detail) => {
      for edit service in requirements.services {
        if service.id == id { change_service(edit service, detail) }
      }
    }
    :model(model) => inputs.model = model
    :zones(zones) => requirements.zones = zones
    :even_zones(is_on) => requirements.has_even_zones = is_on
    :surge(percent) => requirements.surge = percent
    :overhead_cpu(cpu) => requirements.overhead.fixed.cpu = cpu
    :overhead_memory(memory) => requirements.overhead.fixed.memory = memory
    :overhead_share(percent) => requirements.overhead.share = percent
    :custom_cpu(cpu) => inputs.catalog.custom_size.cpu = cpu
    :custom_memory(memory) => inputs.catalog.custom_size.memory = memory
    :custom_price(cents) => inputs.catalog.custom_price = cents
    :per_core(cents) => inputs.catalog.per_core = cents
    :per_gib(cents) => inputs.catalog.per_gib = cents
  }

  inputs.requirements = requirements
}

fn add_service(edit services: List<Service>) {
  for id in 0..max_services {
    if not services.any(service => service.id == id) {
      services.push(Service { id, name: "", copies: 3, need: Resources { cpu: 500, memory: 1000 } })
      return
    }
  }
}

fn change_service(edit service: Service, change: ServiceChange) {
  match change {
    :name(name) => service.name = name
    :copies(copies) => service.copies = copies
    :cpu(cpu) => service.need.cpu = cpu
    :memory(memory) => service.need.memory = memory
    :surges(surges) => service.surges = surges
    :must_stay_up(copies) => service.must_stay_up = copies
    :one_to_a_machine(is_on) => service.is_one_to_a_machine = is_on
  }
}
