// One machine in a rack, with a bar for its processors and one for its memory.
import icons { Icon }
import widgets/menus
import ../inputs { label_of }
import ../reasons
import ../rules/machine { Machine }
import ../rules/resources { Resource }
import ../rules/usage { Usage, Use }
import ../scene { Batch, Scene, Unit }
import ../words
import ./bar { Bar, Part, percent }

// With more copies than this in a batch, the lines between them would hide their color.
const most_copies_outlined = 24

pub view MachineCard(scene: Scene, unit: Unit) {
  live machine = scene.layout.machines[unit.position]
  live name = scene.name_of(unit.position)
  live stranded = describe_stranded(scene, @machine)
  live is_spare = @machine.replicas.is_empty()

  <menus.Popover
    class="plain machine"
    class.spare={@is_spare}
    class.taken-over={unit.has_taken_over}
    data-machine={@name}
    popup_label="Machine {@name}"
  >
    view label() {
      <span class="plate">
        <Nameplate name={@name} count={unit.count}/>
        if unit.has_taken_over {
          <span class="moved" data-tip="Took over from the zone that's down">
            <Icon name={icons.corner_down_right}/><span>"Took over"</span>
          </span>
        }
        if @is_spare { <span class="note">"Spare"</span> }
        if not @stranded.is_empty() { <span class="note stranded">"{@stranded} stranded"</span> }
      </span>
      for resource in Resource.all {
        <LoadBar
          scene={scene}
          batches={unit.batches}
          usage={scene.usage(@machine, resource)}
          resource={resource}
        />
      }
    }
    <Details scene={scene} unit={unit} machine={@machine}/>
  </menus.Popover>
}

pub view DownCard(scene: Scene, unit: Unit) {
  <div class="machine down" data-machine={scene.name_of(unit.position)}>
    <span class="plate">
      <Nameplate name={scene.name_of(unit.position)} count={unit.count}/>
      <span class="note">"Down"</span>
    </span>
    for resource in Resource.all { <Bar resource={resource}>""</Bar> }
  </div>
}

view Nameplate(name: Str, count: Int) {
  <i class="lamp"></i>
  <b>{name}</b>
  if count > 1 { <span class="alike">"×{count.with_commas()}"</span> }
}

fn describe_stranded(scene: Scene, machine: Machine) -> Text {
  resources = Resource.all.filter(resource => scene.usage(machine, resource).stranded > 0)
  resources
    .map(resource => words.amount(scene.usage(machine, resource).stranded, resource))
    .join(", ")
}

view LoadBar(scene: Scene, batches: [Batch], usage: Usage, resource: Resource) {
  live whole = scene.size.of(resource)

  <Bar resource={resource}>
    <Part use={:overhead} amount={usage.overhead} whole={@whole} resource={resource}/>
    for batch in batches {
      amount = batch.count * batch.replica.need.of(resource)
      <span
        class="part batch service-{scene.services[batch.replica.service].id}"
        class.extra={batch.replica.is_extra}
        style.width="{percent(amount, @whole)}%"
        data-tip="{describe(scene, batch)}: {words.amount(amount, resource)}"
      >
        for _ in 0..(if batch.count > most_copies_outlined { 1 } else { batch.count }) { <i></i> }
      </span>
    }
    for use in [Use.free, :stranded, :offcut] {
      <Part use={use} amount={usage.of(use)} whole={@whole} resource={resource}/>
    }
  </Bar>
}

pub fn describe(scene: Scene, batch: Batch) -> Text {
  name = label_of(scene.services[batch.replica.service])
  if batch.replica.is_extra { "{batch.count} × {name} (extra)" } else { "{batch.count} × {name}" }
}

view Details(scene: Scene, unit: Unit, machine: Machine) {
  live cpu = scene.usage(machine, :cpu)
  live memory = scene.usage(machine, :memory)

  <div class="details">
    <h3>
      "Machine {scene.name_of(unit.position)}"
      if unit.count > 1 { ", and {(unit.count - 1).with_commas()} more like it" }
    </h3>
    <ul>
      <Line label="System overhead" cpu={@cpu.overhead} memory={@memory.overhead}/>
      for batch in unit.batches {
        <Line
          label={describe(scene, batch)}
          cpu={batch.count * batch.replica.need.cpu}
          memory={batch.count * batch.replica.need.memory}
        />
      }
      <Line label="Left over" cpu={machine.free.cpu} memory={machine.free.memory}/>
      <Line label="In all" cpu={scene.size.cpu} memory={scene.size.memory}/>
    </ul>
    if reasons.stranding(@cpu.stranded, @memory.stranded) is some(reason) { <p>{reason}</p> }
  </div>
}

view Line(label: Str, cpu: Int, memory: Int) {
  <li>
    <span>{label}</span>
    <span>{words.amount(cpu, :cpu)}</span>
    <span>{words.amount(memory, :memory)}</span>
  </li>
}
