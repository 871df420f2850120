// Everything that the person enters. It's one value, so it can be saved, shared and undone whole.
import json { Json }
import ./rules/catalog { Catalog, Model }
import ./rules/plan { Requirements }
import ./rules/workload { Service, max_services }

pub data Inputs { requirements: Requirements, catalog: Catalog, model: Model }
  where has_sound_ids(requirements.services)

pub Inputs is Json { is_saved = true }

// A service's id also picks its color, so ids are small, and are used again after a removal.
fn has_sound_ids(services: [Service]) -> Bool {
  services.all(
    service => 0 <= service.id < max_services
      and services.count(other => other.id == service.id) == 1
  )
}

// What the page calls a service, even while its name is blank.
pub fn label_of(service: Service) -> Text {
  if service.name.is_blank() { "service {service.id + 1}" } else { service.name.trim() }
}
