// The drawn cluster, with a rack for each zone.
import icons { Icon }
import widgets/tabs
import ../drill
import ../inputs { label_of }
import ../rules/fitting { fitting_with }
import ../rules/moments { outages_between, outages_in_update }
import ../rules/usage { Use }
import ../rules/working { Working }
import ../scene { Scene }
import ../words
import ./bar { name_of }
import ./drill_controls { CountStepper, Fit, Trial, ZoneTabs }
import ./machine { DownCard, MachineCard }
import ./stayed_up { StayedUp }
import ./totals { Totals }

pub view Floor(working: Working) {
  live plan = working.plan
  live cluster = drill.cluster_in_place_of(@plan.cluster)
  live in_update = outages_in_update(working, @cluster.size)
  live outages = if drill.is_updating { @in_update } else { outages_between(working, @in_update) }

  live scene = Scene {
    layout: @outages.layout_with(drill.lost),
    all_up: @outages.all_up,
    size: @plan.size,
    services: @plan.requirements.services,
  }

  <section id="floor" class="floor dark" aria-label="The machines" tabindex="-1">
    <div class="controls">
      <ZoneTabs outages={@outages} services={@plan.requirements.services}/>
      <div class="what-if">
        <label>
          <input
            type="checkbox"
            role="switch"
            checked={drill.is_updating}
            on.change={drill.set_updating(checked)}
          />
          "During an update"
        </label>
        <CountStepper count={@cluster.size} recommended={@plan.cluster.size}/>
      </div>
    </div>
    <tabs.Panel id="outage" class="panel">
      if @cluster != @plan.cluster { <Trial plan={@plan} in_update={@in_update}/> }
      <Fit scene={@scene} fitting={fitting_with(@outages, drill.lost)}/>
      if drill.lost is some(zone) { <StayedUp scene={@scene} zone={zone}/> }
      <Racks scene={@scene}/>
      <Legend scene={@scene}/>
      <Totals scene={@scene}/>
    </tabs.Panel>
  </section>
}

view Racks(scene: Scene) {
  <div class="racks">
    for zone in 0..scene.layout.cluster.zones { <Rack scene={scene} zone={zone}/> }
  </div>
}

view Rack(scene: Scene, zone: Size) {
  live is_down = scene.layout.lost == zone
  live units = scene.rack(zone)

  <div class="rack" class.down={@is_down} role="group" aria-label="Zone {words.zone_letter(zone)}">
    <h3>
      "Zone {words.zone_letter(zone)} "
      <small>{words.machines(scene.layout.cluster.size_of_zone(zone))}</small>
    </h3>
    for unit in @units {
      if @is_down {
        <DownCard scene={scene} unit={unit}/>
      } else {
        <MachineCard scene={scene} unit={unit}/>
      }
    }
  </div>
}

view Legend(scene: Scene) {
  <ul class="legend" aria-label="Legend">
    for service in scene.services {
      <li><i class="swatch service-{service.id}"></i>{label_of(service)}</li>
    }
    for use in [Use.extra, :overhead, :stranded, :offcut] {
      <li><i class="swatch use-{use.name}"></i>{name_of(use)}</li>
    }
    if scene.layout.lost is not none {
      <li><Icon name={icons.corner_down_right}/>"Took over"</li>
    }
  </ul>
}
