// The inputs that are shown, and each way to change them. They're a link's while one is shown, and
// otherwise the person's own. Each of those clusters has an Undo of its own.
import ./changes { Change }
import ./linked_cluster
import ./own_cluster
import ./undo_history { Command }

pub live inputs = linked_cluster.inputs else own_cluster.inputs

pub live can_undo = if linked_cluster.is_shown {
  linked_cluster.can_undo
} else {
  own_cluster.can_undo
}

pub live can_redo = if linked_cluster.is_shown {
  linked_cluster.can_redo
} else {
  own_cluster.can_redo
}

// These are values of their own, so that picking another size doesn't repeat every search.
pub live requirements = @inputs.requirements
pub live catalog = @inputs.catalog
pub live services = @requirements.services

pub fn change(wanted: Change) {
  end_step()
  type_in(wanted)
  end_step()
}

// All the keys that are typed in one visit to a field are one step to undo.
pub fn type_in(wanted: Change) { carry_out(:type_in(wanted)) }

pub fn end_step() { carry_out(:end_step) }

pub fn undo_change() { carry_out(:undo) }

pub fn redo_change() { carry_out(:redo) }

// Saves the link's inputs in place of the person's own, as a step that can be undone.
pub fn keep_link() {
  kept = copy @inputs
  linked_cluster.leave()
  change(:everything(kept))
}

fn carry_out(command: Command) {
  if linked_cluster.is_shown {
    linked_cluster.carry_out(command)
  } else {
    own_cluster.carry_out(command)
  }
}
