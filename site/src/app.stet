// A calculator for how many machines a cluster needs after overhead, rolling updates and the loss
// of a zone.
import widgets/dialog
import widgets/tooltips
import ./answers
import ./rules/plan { Plan }
import ./rules/quotes { Quote }
import ./rules/working { work_out }
import ./sheet
import ./views/assumptions { Assumptions }
import ./views/floor { Floor }
import ./views/masthead { Masthead }
import ./views/notices { Notices }
import ./views/services { Services }
import ./views/settings { HeadroomSettings, MachineSettings, PriceSettings }
import ./views/sizes { Sizes }
import ./views/steps { Steps }
import ./views/too_large { TooLarge }
import ./views/verdict { Peek, Verdict }

view Page() {
  <Masthead/>
  <main>
    <div class="inputs" on.focusout={sheet.end_step()}>
      <Services/>
      <MachineSettings/>
      <HeadroomSettings/>
      <PriceSettings/>
      <Peek/>
    </div>
    <div id="results" class="results">
      match answers.chosen.outcome {
        _ if sheet.services.is_empty() => <p class="empty">
          "Add a service to see how many machines it needs."
        </p>
        :planned(plan) => <Answer quote={answers.chosen} plan={plan}/>
        :too_large(services) => <TooLarge offer={answers.chosen.offer} services={services}/>
      }
      if not sheet.services.is_empty() { <Sizes/> }
      <Assumptions/>
    </div>
  </main>
  <dialog.ConfirmDialog/>
  <Notices/>
  <tooltips.Tooltips/>
}

view Answer(quote: Quote, plan: Plan) {
  live working = work_out(plan)

  <Verdict quote={quote} plan={plan} working={@working}/>
  <Floor working={@working}/>
  <Steps plan={plan} steps={@working.steps} price={quote.offer.price}/>
}
