// Undo and Redo.
import extra/undo
import widgets/toasts
import ../rules/album { Album }
import ./kept_show
import ./project

// A step has both, or undoing a show's return would lose the show that had come back.
pub data Shows { open: Album, kept: Frozen<Album>? }

var steps = undo.History<Shows>.new(max_steps: 200)

pub live can_undo = @steps.can_undo()
pub live can_redo = @steps.can_redo()

pub fn now() -> Shows { Shows { open: project.settled, kept: kept_show.album } }

pub fn record(take before: Shows) { @steps.record(before) }

// This is for when another tab has saved, since Undo would then wipe out its work.
pub fn forget() { @steps.clear() }

pub fn undo() {
  project.catch_up()
  var step = now()
  if @steps.undo(edit step) and not restore(step) { @steps.redo(edit step) }
}

pub fn redo() {
  project.catch_up()
  var step = now()
  if @steps.redo(edit step) and not restore(step) { @steps.undo(edit step) }
}

// Returns false, and says why, if the step can't be taken. A kept show only gives way to another.
fn restore(step: Shows) -> Bool {
  if step.kept is none or step.kept == kept_show.album {
    project.save(step.open)
    return true
  }

  if kept_show.save_both(step) { return true }
  toasts.show("This browser has no room for both shows, so nothing has changed.", kind: :error)
  false
}
