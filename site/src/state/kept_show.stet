// The show that was last replaced, which the browser keeps beside the open one.
import storage
import ../rules/album { Album }
import ./history { Shows }
import ./project

live slot = storage.slot<Frozen<Album>?>(
  "kept album",
  none,
  area: :unsent,
  shows_notice: false,
  on.outside_change: history.forget(),
)

pub live album: Frozen<Album>? = @slot.value

pub fn read_again() { @slot.read_again() }

// It saves both or neither. The kept one goes first, since the open one may be its only copy.
pub fn save_both(next: Shows) -> Bool {
  before = history.now()
  @slot.set(next.kept)
  if not @slot.has_failed {
    if project.save(next.open) { return true }
    project.save(before.open)
  }

  @slot.set(before.kept)
  false
}
