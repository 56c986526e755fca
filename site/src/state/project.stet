// The album that's open, and the one that was last replaced. Every change goes through `change` or
// `keep_and_open`, which save it in the browser and make it one step to undo.
import json
import storage
import extra/undo
import widgets/toasts
import ../example/example { example_album }
import ../rules/album { Album }
import ./dragging

// A step of Undo has both, or undoing "Bring back" would lose the show that had come back.
data Shows { open: Album, kept: Frozen<Album>? }

pub var history = undo.History<Shows>.new(max_steps: 200)

live example = example_album()
live saved = storage.slot("album", @example, area: :unsent, on.outside_change: forget_history())

live shelf = storage.slot<Frozen<Album>?>(
  "kept album",
  none,
  area: :unsent,
  shows_notice: false,
  on.outside_change: forget_history(),
)

pub live settled: Album = @saved.value
pub live kept: Frozen<Album>? = @shelf.value

// The same, as it would be if the cut that's being dragged were let go.
pub live album: Album = if dragging.held is some(cut) { cut.moved_in(@settled) } else { @settled }

pub live is_example = @settled == @example
pub live has_example_family = @settled.family == @example.family
pub live is_unreadable = @saved.is_unreadable

// Otherwise Undo would wipe out what another tab has done.
fn forget_history() { @history.clear() }

// A tab that was frozen may not have heard what another has saved. `change` catches up by itself,
// so this is for code that looks at the album first.
pub fn catch_up() {
  known = shows()
  @saved.read_again()
  @shelf.read_again()
  if @settled != known.open or @kept != known.kept { forget_history() }
}

fn shows() -> Shows { Shows { open: @settled, kept: @kept } }

fn newest() -> Shows {
  catch_up()
  shows()
}

// If `make_change` fails, nothing has changed.
pub fn change<E>(make_change: fn(edit Album) fails E) fails E {
  var changed = newest().open
  make_change(edit changed)
  if changed == @settled { return }
  @history.record(shows())
  @saved.set(changed)
}

// Whether `keep_and_open` is likely to succeed. A browser only tells by refusing a write.
pub fn has_room_to_keep(next: Album) -> Bool {
  growth = max(json.encode(@settled).size, json.encode(next).size) - json.encode(@kept).size
  fits = Storage.set(:unsent, "trial", " ".repeat(max(growth, 0)))
  _ = Storage.set(:unsent, "trial", none)
  fits
}

// The open album takes the place of the kept one. Returns false, and changes nothing, if the
// browser has no room.
pub fn keep_and_open(next: Album) -> Bool {
  before = newest()
  if not save_both(Shows { open: next, kept: Frozen.of(before.open) }) { return false }
  @history.record(before)
  true
}

// It saves both or neither. The kept one goes first, since the open one may be its only copy.
fn save_both(next: Shows) -> Bool {
  before = shows()
  @shelf.set(next.kept)
  if not @shelf.has_failed {
    @saved.set(next.open)
    if not @saved.has_failed { return true }
    @saved.set(before.open)
  }

  @shelf.set(before.kept)
  false
}

// Returns false, and says why, if the step can't be taken. A kept album only gives way to another.
fn restore(step: Shows) -> Bool {
  if step.kept is none or step.kept == @kept {
    @saved.set(step.open)
    return true
  }

  if save_both(step) { return true }
  toasts.show("This browser has no room for both shows, so nothing has changed.", kind: :error)
  false
}

pub fn undo() {
  var step = newest()
  if @history.undo(edit step) and not restore(step) { @history.redo(edit step) }
}

pub fn redo() {
  var step = newest()
  if @history.redo(edit step) and not restore(step) { @history.undo(edit step) }
}
