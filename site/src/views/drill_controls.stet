// The controls for taking a zone down and trying another count, and what comes of that.
import icons { Icon }
import widgets/tabs
import ../drill
import ../entry { Entry }
import ../rules/cluster { Cluster }
import ../rules/layout { Outages, lose_each_zone }
import ../rules/plan { Plan }
import ../scene { Scene, batches_of }
import ../words
import ./machine { describe }
import ./number_field { NumberField }

pub view ZoneTabs(outages: Outages) {
  live zones: List<Size?> = [none] + outages.layouts.map(layout => layout.lost)

  <tabs.Tabs
    id="outage"
    aria-label="Zone that's down"
    items={@zones}
    selected={drill.lost}
    on.select={drill.lose(value)}
  >
    view label(lost) {
      if lost is some(zone) {
        <Mark fits={outages.layouts.get(zone)?.waiting.is_empty() else false}/>
        "{words.zone_letter(zone)} down"
      } else {
        <Mark fits={outages.all_up.waiting.is_empty()}/>
        "All up"
      }
    }
  </tabs.Tabs>
}

view Mark(fits: Bool) {
  <span
    class={if fits { "mark success" } else { "mark danger" }}
    role="img"
    aria-label={if fits { "Fits:" } else { "Doesn't fit:" }}
  >
    <Icon name={if fits { icons.check } else { icons.x }}/>
  </span>
}

pub view CountStepper(count: Size, recommended: Size) {
  <div class="stepper" role="group" aria-label="Try another count">
    <button
      class="icon"
      aria-label="One machine fewer"
      disabled={count <= Entry.machines.low}
      on.click={drill.try_count(count - 1, recommended)}
    >
      <Icon name={icons.minus}/>
    </button>
    <NumberField
      entry={:machines}
      number={count}
      label="Machines to try"
      unit="machines"
      on.enter={drill.try_count(value, recommended)}
    />
    <button
      class="icon"
      aria-label="One machine more"
      disabled={count >= Entry.machines.high}
      on.click={drill.try_count(count + 1, recommended)}
    >
      <Icon name={icons.plus}/>
    </button>
  </div>
}

// Says whether a count that isn't the recommended one is resilient. It's judged at the busiest
// moment, as the recommended one is, even if that isn't the moment that's drawn.
pub view Trial(plan: Plan, count: Size) {
  live outages = lose_each_zone(plan.packing, Cluster { ..plan.cluster, size: count })
  live failing = @outages.layouts
    .filter(layout => not layout.waiting.is_empty())
    .filter_map(layout => layout.lost)

  <div class="trial">
    <p role="status">
      if @outages.is_resilient() {
        <b class="success">"Resilient on {words.machines(count)}. "</b>
        "Every copy fits with any one zone down, even in an update."
      } else {
        <b class="danger">"Not resilient on {words.machines(count)}. "</b>
        "In an update, copies are left out if zone {words.either(@failing.map(zone => words.zone_letter(zone)))} is down."
      }
    </p>
    <button class="small" on.click={drill.try_count(plan.cluster.size, plan.cluster.size)}>
      "Back to {plan.cluster.size.with_commas()}"
    </button>
  </div>
}

pub view Fit(scene: Scene) {
  live placed = scene.layout.machines.sum(machine => machine.replicas.size)
  live waiting = scene.layout.waiting
  live running = words.machines(scene.layout.cluster.survivors(scene.layout.lost))

  <div class="fit">
    if @waiting.is_empty() {
      <p>
        "{if @placed == 1 { "The one copy fits" } else { "All {words.copies(@placed)} fit" }} on the {@running} running."
      </p>
    } else {
      <p class="danger">
        "No room for {@waiting.size.with_commas()} of {words.copies(@placed + @waiting.size)} on the {@running} running:"
      </p>
      for batch in batches_of(@waiting) {
        <span class="waiting">
          <i class="swatch service-{scene.services[batch.replica.service].id}"></i>
          {describe(scene, batch)}
        </span>
      }
    }
  </div>
}
