// The person's own cluster, which is saved in the browser.
import storage
import ./examples { Example }
import ./undo_history { Command, UndoHistory }

live store = storage.slot("cluster", Example.shop.inputs(), on.outside_change: forget_history())

var history = UndoHistory()

pub live inputs = @store.value
pub live can_undo = @history.can_undo(@inputs)
pub live can_redo = @history.can_redo(@inputs)

// Whether the example is in the place of saved inputs that can't be read. Any change ends that,
// even one that can't be saved.
pub live is_standing_in = @store.is_unreadable and @inputs == Example.shop.inputs()

pub fn carry_out(command: Command) {
  if @history.carry_out(command, @inputs) is some(changed) { @store.set(changed) }
}

// Undoing past another tab's change would erase it.
fn forget_history() { @history = UndoHistory() }
