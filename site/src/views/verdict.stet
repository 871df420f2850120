// The answer in a few lines.
import icons { Icon }
import ../rules/plan { Plan }
import ../rules/quotes { Quote }
import ../rules/working { Working }
import ../sheet
import ../words

pub view Verdict(quote: Quote, plan: Plan, working: Working) {
  live is_resilient = plan.outages(plan.cluster.size).all_fit()

  <section class="verdict" aria-label="Recommendation">
    <div class="headline">
      <h2>
        <strong>{plan.cluster.size.with_commas()}</strong>
        {if plan.cluster.size == 1 { " machine" } else { " machines" }}
      </h2>
      <p class="size">"{quote.offer.name}, with {words.both(quote.offer.size)} each"</p>
    </div>
    <dl>
      <div><dt>"Naive total"</dt><dd>{words.machines(working.steps[0].machines)}</dd></div>
      <div><dt>"Cost a month"</dt><dd>{words.money(quote.cost() else 0)}</dd></div>
      <Saving cost={quote.cost() else 0}/>
    </dl>
    <p class="resilience" class.success={@is_resilient} class.danger={not @is_resilient}>
      if @is_resilient {
        <Icon name={icons.shield_check}/>
        "Resilient: every copy fits with any one of the {plan.cluster.zones} zones down"
      } else {
        <Icon name={icons.shield_off}/>
        "Not resilient: with only one zone, losing it stops everything"
      }
    </p>
  </section>
}

view Saving(cost: Int) {
  cheapest = sheet.cheapest else return
  saving = cost - (cheapest.cost() else return)

  <div class="saving">
    <dt>"Cheapest size"</dt>
    <dd>
      if saving > 0 {
        <button class="link" on.click={sheet.change(:model(cheapest.offer.model))}>
          {cheapest.offer.name}
        </button>
        <small>" saves {words.money(saving)}"</small>
      } else {
        "This one"
      }
    </dd>
  </div>
}

// On a narrow screen the results are below the inputs, so this keeps the count in sight.
pub view Peek() {
  if sheet.services.is_empty() { return }

  <button class="peek primary" on.click={Window.scroll_to("results")}>
    match sheet.chosen.outcome {
      :planned(
        plan
      ) => "{words.machines(plan.cluster.size)}, {words.money(sheet.chosen.cost() else 0)} a month"
      :too_large(_) => "A copy is too large for this size"
    }
    <Icon name={icons.arrow_down}/>
  </button>
}
