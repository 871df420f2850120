// The steps that Undo and Redo take through one cluster's inputs.
import extra/undo
import ./changes { Change }
import ./inputs { Inputs }

// All that's typed in before the next `end_step` is one step to undo.
pub type Command = type_in(Change) | end_step | undo | redo

// `step_start` has the inputs from before the step that's under way, which isn't in `steps` yet.
pub type UndoHistory { steps: undo.History<Inputs>, step_start: Inputs? }

// No step is dropped for its age, since it may be all that's left of a cluster that was replaced.
pub fn UndoHistory.new() -> UndoHistory {
  UndoHistory { steps: undo.History<Inputs>.new(max_steps: Size.largest()), step_start: none }
}

pub fn UndoHistory.can_undo(self, current: Inputs) -> Bool {
  @steps.can_undo() or @is_mid_step(current)
}

pub fn UndoHistory.can_redo(self, current: Inputs) -> Bool {
  @steps.can_redo() and not @is_mid_step(current)
}

fn UndoHistory.is_mid_step(self, current: Inputs) -> Bool {
  @step_start is some(before) and before != current
}

// Gives the inputs that take the place of the current ones, or none if those stay.
pub fn UndoHistory.carry_out(edit self, command: Command, current: Inputs) -> Inputs? {
  match command {
    :type_in(change) => {
      if @step_start is none { @step_start = current }
      var changed = copy current
      changes.apply(edit changed, change)
      changed
    }
    :end_step => {
      @end_step(current)
      none
    }
    :undo => {
      @end_step(current)
      var earlier = copy current
      if @steps.undo(edit earlier) { earlier } else { none }
    }
    :redo => {
      @end_step(current)
      var later = copy current
      if @steps.redo(edit later) { later } else { none }
    }
  }
}

// A step that ends where it began isn't kept, so that Undo always does something.
fn UndoHistory.end_step(edit self, current: Inputs) {
  if @step_start.take() is some(before) and before != current { @steps.record(before) }
}
