// A cluster that came in a link. It's kept apart from the person's own, so that opening one never
// replaces saved work. Changes to it are written back to the address.
import router
import ./inputs { Inputs }
import ./link
import ./own_cluster
import ./undo_history { Command, UndoHistory }

pub var inputs: Inputs? = none

// These steps end when the link is left.
var history = UndoHistory()

live in_address = link.read_fragment(router.fragment())

pub live is_shown = @inputs is not none
pub live is_damaged = @in_address is :damaged
pub live can_undo = @inputs is some(shown) and @history.can_undo(shown)
pub live can_redo = @inputs is some(shown) and @history.can_redo(shown)

pub fn carry_out(command: Command) {
  shown = @inputs else panic("no link is shown")
  changed = @history.carry_out(command, shown) else return
  @inputs = changed
  router.replace("#{link.fragment_for(changed)}")
}

task follow_address {
  restart on router.fragment()

  show(if @in_address is :found(theirs) { theirs } else { none })
}

// The browser's Back returns to the link's inputs, as they were left.
pub fn leave() {
  show(none)
  router.push("#")
}

fn show(theirs: Inputs?) {
  // A change that's written to the address comes back here, and isn't another link.
  if theirs == @inputs { return }

  // What was being typed before the link mustn't be one step with what's typed after it.
  own_cluster.carry_out(:end_step)
  (@inputs, @history) = (theirs, UndoHistory())
}
