// The person's inputs, which are saved in the browser, and the answers that follow from them.
import router
import storage
import extra/undo
import widgets/toasts
import ./changes { Change }
import ./examples { Example }
import ./inputs { Inputs }
import ./link
import ./rules/quotes { Quote, quote_each, quote_for }

// Undoing past another tab's change would erase it.
live store = storage.slot("cluster", Example.shop.inputs(), on.outside_change: forget_own_history())

// Inputs that came in a link. They're kept apart, so that opening one never replaces saved work.
// Changes to them are written back to the address.
var shared: Inputs? = none

// The steps of the inputs that are shown. None is dropped for its age, since it may be all that's
// left of a cluster that was replaced.
var history = undo.History<Inputs>.new(max_steps: Size.largest())

// The steps of the person's own inputs, which wait here while a link is shown.
var set_aside: undo.History<Inputs>? = none

// The inputs from before the step that's under way, which isn't in the history yet.
var step_start: Inputs? = none

// Whether the example is in the place of saved inputs that can't be read. Any change ends that,
// even one that can't be saved.
live is_standing_in = @store.is_unreadable and @store.value == Example.shop.inputs()

pub live is_shared = @shared is not none
pub live inputs = @shared else @store.value
live is_mid_step = @step_start is some(before) and before != @inputs
pub live can_undo = @history.can_undo() or @is_mid_step
pub live can_redo = @history.can_redo() and not @is_mid_step

// These are values of their own, so that picking another size doesn't repeat every search.
pub live requirements = @inputs.requirements
pub live catalog = @inputs.catalog
live offers = @catalog.offers(@inputs.model)
live listed_offers = @offers.filter(offer => offer.model != :custom)
live custom_offers = @offers.filter(offer => offer.model == :custom)
live listed_quotes = quote_each(@listed_offers, @requirements)

pub live services = @requirements.services
pub live quotes = @listed_quotes + quote_each(@custom_offers, @requirements)

pub live chosen: Quote = quote_for(@inputs.model, @quotes) else panic("every model has a quote")

pub live cheapest: Quote? = quotes.cheapest(@quotes).map(position => @quotes[position])

pub fn change(wanted: Change) {
  end_step()
  type_in(wanted)
  end_step()
}

// All the keys that are typed in one visit to a field are one step to undo.
pub fn type_in(wanted: Change) {
  if @step_start is none { @step_start = @inputs }
  var changed = copy @inputs
  changes.apply(edit changed, wanted)
  put(changed)
}

// A step that ends where it began isn't kept, so that Undo always does something.
pub fn end_step() {
  if @step_start.take() is some(before) and before != @inputs { @history.record(before) }
}

pub fn undo_change() {
  end_step()
  var earlier = copy @inputs
  if @history.undo(edit earlier) { put(earlier) }
}

pub fn redo_change() {
  end_step()
  var later = copy @inputs
  if @history.redo(edit later) { put(later) }
}

fn put(replacement: Inputs) {
  if @is_shared {
    @shared = replacement
    router.replace("#{link.fragment_for(replacement)}")
  } else {
    @store.set(replacement)
  }
}

fn forget_own_history() {
  if @is_shared {
    @set_aside = none
  } else {
    @history.clear()
    @step_start = none
  }
}

task follow_link {
  restart on router.fragment()

  linked = link.read_fragment(router.fragment())
  show_shared(if linked is :found(theirs) { theirs } else { none })

  // A toast that's awaited goes when the task restarts, so it can't outstay its link.
  if linked is :damaged {
    notice = if @is_standing_in {
      "That link is damaged."
    } else {
      "That link is damaged, so this is your own cluster."
    }

    _ = await toasts.show_with_button(notice, "OK", kind: :error, duration: 0s)
  }
}

// Dismissing this leaves the saved text alone, so it's said again at the next visit.
task report_unreadable {
  run while @is_standing_in and not @is_shared

  notice = "Your saved cluster couldn't be read, so this is an example."
  _ = await toasts.show_with_button(notice, "OK", kind: :error, duration: 0s)
}

fn show_shared(theirs: Inputs?) {
  if theirs == @shared { return }
  end_step()
  if not @is_shared { @set_aside = @history }
  @history.clear()
  if theirs is none and @set_aside.take() is some(own) { @history = own }
  @shared = theirs
}

// The browser's Back returns to the shared inputs, as they were left.
pub fn leave_shared() {
  show_shared(none)
  router.push("#")
}

// Saves the shared inputs in place of the person's own, as a step that can be undone.
pub fn keep_shared() {
  kept = copy @inputs
  leave_shared()
  change(:everything(kept))
}
