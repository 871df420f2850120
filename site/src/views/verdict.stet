// The answer in a few lines.
import icons { Icon }
import ../answers
import ../reasons
import ../rules/judgment { judge }
import ../rules/moments { outages_in_update }
import ../rules/plan { Plan }
import ../rules/quotes { Quote }
import ../rules/working { Working }
import ../rules/workload { asking_too_much }
import ../sheet
import ../words

pub view Verdict(quote: Quote, plan: Plan, working: Working) {
  live is_resilient =
    judge(plan, outages_in_update(working, plan.cluster.size)).standing == :resilient
  live zones = plan.cluster.zones
  live services = plan.requirements.services
  live out_of_reach = asking_too_much(@services, @zones)
  live and_stays_up = if @services.any(it => it.must_stay_up > 0) {
    ", and enough stay up"
  } else {
    ""
  }

  <section class="verdict" aria-label="Recommendation">
    <div class="headline">
      <h2>
        <strong>{plan.cluster.size.with_commas()}</strong>
        {if plan.cluster.size == 1 { " machine" } else { " machines" }}
      </h2>
      <p class="size">"{quote.offer.name}, with {words.both(quote.offer.size)} each"</p>
    </div>
    <dl>
      <div><dt>"Naive total"</dt><dd>{words.machines(working.steps[0].machines)}</dd></div>
      <div><dt>"Cost a month"</dt><dd>{words.money(quote.cost() else 0)}</dd></div>
      <Saving cost={quote.cost() else 0}/>
    </dl>
    <p class="resilience" class.success={@is_resilient} class.danger={not @is_resilient}>
      if @is_resilient {
        <Icon name={icons.shield_check}/>
        "Resilient: every copy fits with any one of the {@zones} zones down{@and_stays_up}"
      } else {
        <Icon name={icons.shield_off}/>
        if @zones == 1 {
          "Not resilient: with only one zone, losing it stops everything"
        } else {
          "Not resilient: fewer copies can stay up than you asked for, so this count keeps up the most that can"
        }
      }
    </p>
    if not @out_of_reach.is_empty() {
      <ul class="too-much">
        for service in @out_of_reach { <li>{reasons.too_much(service, @zones)}</li> }
      </ul>
    }
  </section>
}

view Saving(cost: Int) {
  cheapest = answers.cheapest else return
  saving = cost - (cheapest.cost() else return)

  <div class="saving">
    <dt>"Cheapest size"</dt>
    <dd>
      if saving > 0 {
        <button class="link" on.click={sheet.change(:model(cheapest.offer.model))}>
          {cheapest.offer.name}
        </button>
        <small>" saves {words.money(saving)}"</small>
      } else {
        "This one"
      }
    </dd>
  </div>
}

// On a narrow screen the results are below the inputs, so this keeps the count in sight.
pub view Peek() {
  if sheet.services.is_empty() { return }

  <button class="peek primary" on.click={Window.scroll_to("results")}>
    match answers.chosen.outcome {
      :planned(
        plan
      ) => "{words.machines(plan.cluster.size)}, {words.money(answers.chosen.cost() else 0)} a month"
      :too_large(_) => "A copy is too large for this size"
    }
    <Icon name={icons.arrow_down}/>
  </button>
}
