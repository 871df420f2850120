// The drawn cluster, with a rack for each zone.
import ../inputs { label_of }
import ../rules/layout { lay_out }
import ../rules/plan { Plan }
import ../rules/usage { Use }
import ../scene { Scene }
import ../words
import ./bar { name_of }
import ./machine { DownCard, MachineCard }

pub view Floor(plan: Plan) {
  live scene = Scene {
    layout: lay_out(plan.packing, plan.cluster, none),
    size: plan.size,
    services: plan.requirements.services,
  }

  <section class="floor dark" aria-label="The machines">
    <Racks scene={@scene}/>
    <Legend scene={@scene}/>
  </section>
}

view Racks(scene: Scene) {
  <div class="racks zones-{scene.layout.cluster.zones}">
    for zone in 0..scene.layout.cluster.zones { <Rack scene={scene} zone={zone}/> }
  </div>
}

view Rack(scene: Scene, zone: Size) {
  live is_down = scene.layout.lost == zone
  live units = scene.rack(zone)

  <div class="rack" class.down={@is_down} role="group" aria-label="Zone {words.zone_letter(zone)}">
    <h3>
      "Zone {words.zone_letter(zone)} "
      <small>{words.machines(scene.layout.cluster.size_of_zone(zone))}</small>
    </h3>
    for unit in @units {
      if @is_down {
        <DownCard scene={scene} unit={unit}/>
      } else {
        <MachineCard scene={scene} unit={unit}/>
      }
    }
  </div>
}

view Legend(scene: Scene) {
  <ul class="legend" aria-label="Legend">
    for service in scene.services {
      <li><i class="swatch service-{service.id}"></i>{label_of(service)}</li>
    }
    for use in [Use.extra, :overhead, :stranded, :offcut] {
      <li><i class="swatch use-{use.name}"></i>{name_of(use)}</li>
    }
  </ul>
}
