// The working, as a staircase from the naive total to the recommended count.
import ../drill
import ../reasons
import ../rules/plan { Plan }
import ../rules/working { Step }
import ../words
import ./bar { percent }

// Past this many machines, a step is drawn as a plain bar and not as a block for each.
const most_blocks = 40

pub view Steps(plan: Plan, steps: [Step], price: Int) {
  fn try_step(step: Step) {
    drill.try_count(step.machines, plan.cluster.size)
    Window.focus("floor")
    Window.scroll_to("floor")
  }

  <section aria-labelledby="working">
    <h2 id="working">"From the naive total to a count that works"</h2>
    <ol>
      for step in steps {
        <li class="step">
          <div class="reason">
            <h3>{reasons.title_of(step.stage)}</h3>
            <p>{reasons.reason_for(step, plan)}</p>
          </div>
          <Stair step={step} whole={plan.cluster.size}/>
          <span class="added">
            if step.stage != :naive { "+{step.added.with_commas()}" }
          </span>
          <div class="count">
            <strong>{step.machines.with_commas()}</strong>
            <small>{words.money(step.machines * price)}</small>
          </div>
          <button
            class="small ghost"
            aria-label="Try the count from “{reasons.title_of(step.stage)}”"
            on.click={try_step(step)}
          >
            "Try it"
          </button>
        </li>
      }
    </ol>
    <p class="tightness">{reasons.tightness(plan)}</p>
  </section>
}

view Stair(step: Step, whole: Int) {
  <div class="stair" aria-hidden="true">
    for (count, is_new) in [(step.machines - step.added, false), (step.added, true)] key is_new {
      <span class.new={is_new} style.width="{percent(count, whole)}%">
        for _ in 0..(if whole > most_blocks { min(count, 1) } else { count }) { <i></i> }
      </span>
    }
  </div>
}
