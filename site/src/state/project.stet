// The show that's open, as the browser has saved it. Every edit goes through `change`, which saves
// it and makes it one step to undo.
import storage
import ../example/example { example_album }
import ../rules/album { Album }
import ./dragging
import ./history
import ./kept_show

live example = example_album()
live slot = storage.slot("album", @example, area: :unsent, on.outside_change: history.forget())

pub live settled: Album = @slot.value

// The same, as it would be if the cut that's being dragged were let go.
pub live album: Album = if dragging.held is some(cut) { cut.moved_in(@settled) } else { @settled }

pub live is_example = @settled == @example
pub live has_example_family = @settled.family == @example.family
pub live is_unreadable = @slot.is_unreadable

// A tab that was frozen may not have heard what another has saved. `change` catches up by itself,
// so this is for code that looks at the album first.
pub fn catch_up() {
  known = history.now()
  @slot.read_again()
  kept_show.read_again()
  if @settled != known.open or kept_show.album != known.kept { history.forget() }
}

// If `make_change` fails, nothing has changed.
pub fn change<E>(make_change: fn(edit Album) fails E) fails E {
  catch_up()
  var changed = copy @settled
  make_change(edit changed)
  if changed == @settled { return }
  history.record(history.now())
  save(changed)
}

// This makes no step to undo. Returns false if the browser has no room, and then only this tab has
// the album.
pub fn save(album: Album) -> ignorable Bool {
  @slot.set(album)
  not @slot.has_failed
}
