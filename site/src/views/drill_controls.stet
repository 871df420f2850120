// The controls for taking a zone down and trying another count, and what comes of that.
import icons { Icon }
import widgets/tabs
import ../drill
import ../entry { Entry }
import ../inputs { label_of }
import ../reasons
import ../rules/fitting { Fitting, fitting_with }
import ../rules/judgment { judge }
import ../rules/layout { Outages }
import ../rules/plan { Plan }
import ../rules/uptime { leaves_too_few_up }
import ../rules/workload { Service }
import ../scene { Scene, batches_of }
import ../words
import ./machine { describe }
import ./number_field { NumberField }

pub view ZoneTabs(outages: Outages, services: [Service]) {
  live zones: List<Size?> = [none] + outages.layouts.map(layout => layout.lost)

  <tabs.Tabs
    id="outage"
    aria-label="Zone that's down"
    items={@zones}
    selected={drill.lost}
    on.select={drill.lose(value)}
  >
    view label(lost) {
      <Mark
        fitting={fitting_with(outages, lost)}
        is_short={lost is some(zone) and leaves_too_few_up(outages.all_up, services, zone)}
      />
      if lost is some(zone) { "{words.zone_letter(zone)} down" } else { "All up" }
    }
  </tabs.Tabs>
}

view Mark(fitting: Fitting, is_short: Bool) {
  match fitting {
    :fits | :might_fit if is_short => <span
      class="mark danger"
      role="img"
      aria-label="Too few stay up:"
    >
      <Icon name={icons.triangle_alert}/>
    </span>
    :fits => <span class="mark success" role="img" aria-label="Fits:">
      <Icon name={icons.check}/>
    </span>
    :might_fit => <span class="mark warning" role="img" aria-label="Might fit:">
      <Icon name={icons.circle_question_mark}/>
    </span>
    :cannot_fit => <span class="mark danger" role="img" aria-label="Doesn't fit:">
      <Icon name={icons.x}/>
    </span>
  }
}

pub view CountStepper(count: Size, recommended: Size) {
  <div class="stepper" role="group" aria-label="Try another count">
    <button
      class="icon"
      aria-label="One machine fewer"
      disabled={count <= Entry.machines.low}
      on.click={drill.try_count(count - 1, recommended)}
    >
      <Icon name={icons.minus}/>
    </button>
    <NumberField
      entry={:machines}
      number={count}
      label="Machines to try"
      unit="machines"
      on.enter={drill.try_count(value, recommended)}
    />
    <button
      class="icon"
      aria-label="One machine more"
      disabled={count >= Entry.machines.high}
      on.click={drill.try_count(count + 1, recommended)}
    >
      <Icon name={icons.plus}/>
    </button>
  </div>
}

// Says whether a count that isn't the recommended one is resilient. It's judged at the busiest
// moment, as the recommended one is, even if that isn't the moment that's drawn.
pub view Trial(plan: Plan, in_update: Outages) {
  live judgment = judge(plan, in_update)
  live count = in_update.cluster.size
  live zones = words.either(@judgment.fitting.zones.map(zone => words.zone_letter(zone)))
  live zones_in_use = in_update.cluster.zones_in_use()

  <div class="trial">
    <p role="status">
      match @judgment.standing {
        :resilient => <b class="success">"Resilient on {words.machines(@count)}. "</b>
        :not_shown => <b class="warning">
          "Not shown to be resilient on {words.machines(@count)}. "
        </b>
        :impossible => <b class="danger">"Not resilient on {words.machines(@count)}. "</b>
      }
      match @judgment.fitting.worst {
        :fits => "Every copy fits with any one zone down, even in an update."
        :might_fit => "In an update, this packing leaves copies out if zone {@zones} is down, but a tighter one might not."
        :cannot_fit => "In an update, copies are left out if zone {@zones} is down."
      }
      for shortfall in @judgment.shortfalls key shortfall.service.id {
        " {reasons.falling_short(shortfall, @zones_in_use)}"
      }
    </p>
    <button class="small" on.click={drill.try_count(plan.cluster.size, plan.cluster.size)}>
      "Back to {plan.cluster.size.with_commas()}"
    </button>
  </div>
}

pub view Fit(scene: Scene, fitting: Fitting) {
  live placed = scene.layout.machines.sum(machine => machine.replicas.size)
  live waiting = scene.layout.waiting
  live solitary = Set.of(@waiting.filter(it => it.is_solitary).map(it => it.service))
    .map(service => label_of(scene.services[service]))
  live left_out = "{@waiting.size.with_commas()} of {words.copies(@placed + @waiting.size)}"
  live running = words.machines(scene.layout.cluster.survivors(scene.layout.lost))

  <div class="fit">
    match fitting {
      :fits => <p>
        "{if @placed == 1 { "The one copy fits" } else { "All {words.copies(@placed)} fit" }} on the {@running} running."
      </p>
      :might_fit => <p class="warning">
        "This packing leaves out {@left_out}, but a tighter one might fit them all on the {@running} running:"
      </p>
      :cannot_fit => <p class="danger">
        "There isn't room for every copy on the {@running} running. This packing leaves out {@left_out}:"
      </p>
    }
    for batch in batches_of(@waiting) {
      <span class="waiting">
        <i class="swatch service-{scene.services[batch.replica.service].id}"></i>
        {describe(scene, batch)}
      </span>
    }
    if scene.layout.only_delays_the_update() {
      <p>"Every service has all of its own copies, so only the update has to wait."</p>
    }
    if not @solitary.is_empty() {
      <small>"No machine may have two copies of {words.either(@solitary)}."</small>
    }
  </div>
}
