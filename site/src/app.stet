// A calculator for how many machines a cluster needs after overhead, rolling updates and the loss
// of a zone.
import icons { Icon }
import ./rules/plan { Plan }
import ./rules/quotes { Quote }
import ./rules/working { work_out }
import ./sheet
import ./views/verdict { Verdict }

view Page() {
  <header class="masthead">
    <Icon name={icons.server_off}/>
    <hgroup>
      <h1>"Servers With One Zone Down"</h1>
      <p>"How many machines do you need after overhead, rolling updates and the loss of a site?"</p>
    </hgroup>
  </header>
  <main>
    <div class="results">
      if sheet.chosen.outcome is :planned(plan) { <Answer quote={sheet.chosen} plan={plan}/> }
    </div>
  </main>
}

view Answer(quote: Quote, plan: Plan) {
  live working = work_out(plan)

  <Verdict quote={quote} plan={plan} working={@working}/>
}
