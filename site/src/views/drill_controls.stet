// The controls for taking a zone down and trying another count, and what comes of that.
import icons { Icon }
import widgets/tabs
import ../drill
import ../entry { Entry }
import ../rules/fitting { Fitting, fitting_with, resilience_of }
import ../rules/layout { Outages }
import ../rules/plan { Plan }
import ../scene { Scene, batches_of }
import ../words
import ./machine { describe }
import ./number_field { NumberField }

pub view ZoneTabs(outages: Outages) {
  live zones: List<Size?> = [none] + outages.layouts.map(layout => layout.lost)

  <tabs.Tabs
    id="outage"
    aria-label="Zone that's down"
    items={@zones}
    selected={drill.lost}
    on.select={drill.lose(value)}
  >
    view label(lost) {
      <Mark fitting={fitting_with(outages, lost)}/>
      if lost is some(zone) { "{words.zone_letter(zone)} down" } else { "All up" }
    }
  </tabs.Tabs>
}

view Mark(fitting: Fitting) {
  match fitting {
    :fits => <span class="mark success" role="img" aria-label="Fits:">
      <Icon name={icons.check}/>
    </span>
    :might_fit => <span class="mark warning" role="img" aria-label="Might fit:">
      <Icon name={icons.circle_question_mark}/>
    </span>
    :cannot_fit => <span class="mark danger" role="img" aria-label="Doesn't fit:">
      <Icon name={icons.x}/>
    </span>
  }
}

pub view CountStepper(count: Size, recommended: Size) {
  <div class="stepper" role="group" aria-label="Try another count">
    <button
      class="icon"
      aria-label="One machine fewer"
      disabled={count <= Entry.machines.low}
      on.click={drill.try_count(count - 1, recommended)}
    >
      <Icon name={icons.minus}/>
    </button>
    <NumberField
      entry={:machines}
      number={count}
      label="Machines to try"
      unit="machines"
      on.enter={drill.try_count(value, recommended)}
    />
    <button
      class="icon"
      aria-label="One machine more"
      disabled={count >= Entry.machines.high}
      on.click={drill.try_count(count + 1, recommended)}
    >
      <Icon name={icons.plus}/>
    </button>
  </div>
}

// Says whether a count that isn't the recommended one is resilient. It's judged at the busiest
// moment, as the recommended one is, even if that isn't the moment that's drawn.
pub view Trial(plan: Plan, count: Size) {
  live resilience = resilience_of(plan.outages(count))
  live zones = words.either(@resilience.zones.map(zone => words.zone_letter(zone)))

  <div class="trial">
    <p role="status">
      match @resilience.worst {
        :fits => {
          <b class="success">"Resilient on {words.machines(count)}. "</b>
          "Every copy fits with any one zone down, even in an update."
        }
        :might_fit => {
          <b class="warning">"Not shown to be resilient on {words.machines(count)}. "</b>
          "In an update, this packing leaves copies out if zone {@zones} is down, but a tighter one might not."
        }
        :cannot_fit => {
          <b class="danger">"Not resilient on {words.machines(count)}. "</b>
          "In an update, copies are left out if zone {@zones} is down."
        }
      }
    </p>
    <button class="small" on.click={drill.try_count(plan.cluster.size, plan.cluster.size)}>
      "Back to {plan.cluster.size.with_commas()}"
    </button>
  </div>
}

pub view Fit(scene: Scene, fitting: Fitting) {
  live placed = scene.layout.machines.sum(machine => machine.replicas.size)
  live waiting = scene.layout.waiting
  live left_out = "{@waiting.size.with_commas()} of {words.copies(@placed + @waiting.size)}"
  live running = words.machines(scene.layout.cluster.survivors(scene.layout.lost))

  <div class="fit">
    match fitting {
      :fits => <p>
        "{if @placed == 1 { "The one copy fits" } else { "All {words.copies(@placed)} fit" }} on the {@running} running."
      </p>
      :might_fit => <p class="warning">
        "This packing leaves out {@left_out}, but a tighter one might fit them all on the {@running} running:"
      </p>
      :cannot_fit => <p class="danger">
        "There isn't room for every copy on the {@running} running. This packing leaves out {@left_out}:"
      </p>
    }
    for batch in batches_of(@waiting) {
      <span class="waiting">
        <i class="swatch service-{scene.services[batch.replica.service].id}"></i>
        {describe(scene, batch)}
      </span>
    }
  </div>
}
