// The list of services, which is edited in place.
import icons { Icon }
import ../inputs { label_of }
import ../rules/workload { Service, max_services }
import ../sheet
import ./number_field { NumberField }

pub view Services() {
  live is_full = sheet.services.size == max_services

  fn add() {
    sheet.change(:add_service)
    if sheet.services.last() is some(added) { Window.focus("service-{added.id}") }
  }

  <section aria-labelledby="services" tabindex="-1">
    <h2 id="services">"Services"</h2>
    if not sheet.services.is_empty() {
      <div class="service heading" aria-hidden="true">
        <span>"Name"</span>
        <span>"Copies"</span>
        <span>"Cores"</span>
        <span>"GiB"</span>
        <span>"Surge"</span>
      </div>
    }
    for service in sheet.services { <ServiceRow service={service}/> }
    <div class="row">
      <button class="small" disabled={@is_full} on.click={add()}>
        <Icon name={icons.plus}/>"Add a service"
      </button>
      <small class="muted">
        if @is_full {
          "{max_services} services is the limit."
        } else {
          "Cores and GiB are for one copy."
        }
      </small>
    </div>
    if not sheet.services.is_empty() {
      <small class="muted">
        "“Must stay up” is how many copies have to be still running at the instant a zone is lost."
      </small>
    }
  </section>
}

view ServiceRow(service: Service) {
  live name = label_of(service)

  <div class="service" role="group" aria-label={@name}>
    <span class="input name service-{service.id}">
      <i class="swatch"></i>
      <input
        id="service-{service.id}"
        aria-label="Name of service {service.id + 1}"
        placeholder={@name}
        maxlength="40"
        autocomplete="off"
        value={service.name}
        on.input={sheet.type_in(:service(service.id, :name(value)))}
      />
    </span>
    <NumberField
      entry={:copies}
      number={service.copies}
      label="Copies of {@name}"
      on.enter={sheet.type_in(:service(service.id, :copies(value)))}
    />
    <NumberField
      entry={:cores}
      number={service.need.cpu}
      label="Cores for {@name}"
      on.enter={sheet.type_in(:service(service.id, :cpu(value)))}
    />
    <NumberField
      entry={:gib}
      number={service.need.memory}
      label="GiB for {@name}"
      on.enter={sheet.type_in(:service(service.id, :memory(value)))}
    />
    <input
      type="checkbox"
      aria-label="Surge {@name} in updates"
      data-tip="Starts new copies before the old ones stop, in a rolling update"
      checked={service.surges}
      on.change={sheet.change(:service(service.id, :surges(checked)))}
    />
    <button
      class="ghost icon small"
      aria-label="Remove {@name}"
      on.click={sheet.change(:remove_service(service.id))}
    >
      <Icon name={icons.x}/>
    </button>
    <Uptime service={service} name={@name}/>
  </div>
}

view Uptime(service: Service, name: Str) {
  <div class="uptime">
    <span aria-hidden="true">"Must stay up"</span>
    <NumberField
      entry={:staying}
      number={service.must_stay_up}
      label="Must stay up for {name}"
      on.enter={sheet.type_in(:service(service.id, :must_stay_up(value)))}
    />
    <label>
      <input
        type="checkbox"
        aria-label="One to a machine for {name}"
        data-tip="No machine ever has two of its copies, even in an update or with a zone down"
        checked={service.is_one_to_a_machine}
        on.change={sheet.change(:service(service.id, :one_to_a_machine(checked)))}
      />
      "One to a machine"
    </label>
  </div>
}
