// How many of each service's copies were still running when the zone went down.
import icons { Icon }
import ../inputs { label_of }
import ../rules/uptime { count_staying }
import ../scene { Scene }

pub view StayedUp(scene: Scene, zone: Size) {
  live counts = count_staying(scene.all_up, zone)

  <div class="stayed-up">
    <p id="stayed-up">"Stayed up, before any restart:"</p>
    <ul aria-labelledby="stayed-up">
      for position, service in scene.services {
        count = @counts[position]
        is_short = service.is_short_with(count)
        <li class.marked={count == 0 or is_short}>
          <i class="swatch service-{service.id}"></i>
          "{count} of {service.copies} {label_of(service)}"
          if is_short {
            <b><Icon name={icons.triangle_alert}/>" you asked for {service.must_stay_up}"</b>
          } else if count == 0 {
            <b><Icon name={icons.triangle_alert}/>" all down"</b>
          }
        </li>
      }
    </ul>
  </div>
}
