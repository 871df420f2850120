// Where all of the drawn cluster's processors and memory go.
import ../rules/resources { Resource }
import ../rules/usage { Use }
import ../scene { Scene }
import ../words
import ./bar { Bar, Part, name_of }

pub view Totals(scene: Scene) {
  <div class="totals">
    <Total scene={scene} resource={:memory}/>
    <Total scene={scene} resource={:cpu}/>
  </div>
}

view Total(scene: Scene, resource: Resource) {
  live usage = scene.total_usage(resource)
  live whole = scene.layout.cluster.size * scene.size.of(resource)

  <div class="total {resource.name}">
    <h3>
      <strong class.has-some={@usage.stranded > 0}>
        {words.amount(@usage.stranded, resource)}
      </strong>
      " of {words.decimal(@whole)} stranded by full "
      if resource == :cpu { "memory" } else { "processors" }
    </h3>
    <Bar resource={resource}>
      for use in Use.all {
        <Part use={use} amount={@usage.of(use)} whole={@whole} resource={resource}/>
      }
    </Bar>
    <ul>
      for use in Use.all if @usage.of(use) > 0 {
        <li>
          <i class="swatch use-{use.name}"></i>
          <span>{name_of(use)}</span>
          <b>{words.decimal(@usage.of(use))}</b>
        </li>
      }
    </ul>
  </div>
}
