// The person's inputs, which are saved in the browser, and the answers that follow from them.
import router
import storage
import extra/undo
import widgets/toasts
import ./changes { Change }
import ./examples { Example }
import ./inputs { Inputs }
import ./link
import ./rules/quotes { Quote, quote_each }

// Undoing past another tab's change would erase it.
live store = storage.slot(
  "cluster",
  Example.shop.inputs(),
  on.outside_change: if not @is_shared { forget_history() },
)

// Inputs that came in a link. They're kept apart, so that opening one never replaces saved work.
var shared: Inputs? = none

var history = undo.History<Inputs>.new(max_steps: 200)

// Whether the last step in the history is for the field that's being typed in.
var is_typing = false

pub live is_shared = @shared is not none
pub live inputs = @shared else @store.value
pub live can_undo = @history.can_undo()
pub live can_redo = @history.can_redo()

// These are values of their own, so that picking another size doesn't repeat every search.
pub live requirements = @inputs.requirements
pub live catalog = @inputs.catalog

pub live services = @requirements.services
pub live quotes = quote_each(@catalog.offers(), @requirements)

pub live chosen: Quote = @quotes.first_where(quote => quote.offer.model == @inputs.model)
  else panic("every model has a quote")

pub live cheapest: Quote? = quotes.cheapest(@quotes).map(position => @quotes[position])

pub fn change(wanted: Change) {
  stop_typing()
  make(wanted)
}

// All the keys that are typed in one visit to a field are one step to undo.
pub fn type_in(wanted: Change) {
  if make(wanted) { @is_typing = true }
}

pub fn stop_typing() { @is_typing = false }

// Returns false if the change made no difference.
fn make(wanted: Change) -> ignorable Bool {
  var changed = copy @inputs
  changes.apply(edit changed, wanted)
  if changed == @inputs { return false }

  if not @is_typing { @history.record(@inputs) }
  put(changed)
  true
}

pub fn undo_change() {
  var earlier = copy @inputs
  if @history.undo(edit earlier) { put(earlier) }
  stop_typing()
}

pub fn redo_change() {
  var later = copy @inputs
  if @history.redo(edit later) { put(later) }
  stop_typing()
}

fn put(replacement: Inputs) {
  if @is_shared { @shared = replacement } else { @store.set(replacement) }
}

fn forget_history() {
  @history.clear()
  stop_typing()
}

task follow_link {
  restart on router.fragment()

  linked = link.read_fragment(router.fragment())
  if linked is :damaged {
    toasts.show("That link is damaged, so this is your own cluster.", kind: :error, duration: 0s)
  }

  show_shared(if linked is :found(theirs) { theirs } else { none })
}

fn show_shared(theirs: Inputs?) {
  if theirs == @shared { return }
  @shared = theirs
  forget_history()
}

pub fn leave_shared() {
  show_shared(none)
  router.replace("#")
}

// Saves the shared inputs in place of the person's own, as a step that can be undone.
pub fn keep_shared() {
  kept = copy @inputs
  leave_shared()
  change(:everything(kept))
}
