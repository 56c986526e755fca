// The album that's open. Every change to it goes through `change`, which saves it in the browser
// and makes it one step to undo.
import storage
import extra/undo
import ../example/example { example_album }
import ../rules/album { Album }
import ../rules/family { PersonId }
import ../rules/naming { Detail }
import ../rules/reel { PhotoId }
import ../views/colors

// A cut that's being dragged. It isn't saved until it's let go.
data Trim { photo: PhotoId?, distance: Int = 0 }

pub var history = undo.History<Album>.new(max_steps: 200)
var trim: Trim? = none

live example = example_album()
live saved = storage.slot("album", @example, area: :unsent, on.outside_change: forget_history())

pub live settled: Album = @saved.value
pub live album: Album = if @trim is some(held) { trimmed(@settled, held) } else { @settled }
pub live is_example = @settled == @example
pub live has_example_family = @settled.family == @example.family
pub live is_unreadable = @saved.is_unreadable
pub live hues = colors.household_hues(@settled.family)
live details = naming.details_at_home(@settled.family)
live family_wide = naming.told_from_everyone(@settled.family)

fn brief(person: PersonId) -> Detail { @details.get(person) else Detail {} }
fn whole(person: PersonId) -> Detail { Detail { ..brief(person), is_whole: true } }

// These tell people from their housemates, and a list's from each other too.
pub fn whole_name(person: PersonId) -> Text { whole(person).name_for(@settled.family, person) }

pub fn whole_names(people: [PersonId]) -> List<Text> {
  naming.told_apart(@settled.family, people, person => whole(person))
}

pub fn brief_names(people: [PersonId]) -> List<Text> {
  naming.told_apart(@settled.family, people, person => brief(person))
}

// These tell people from every other relative.
pub fn distinct_names(people: [PersonId]) -> List<Text> {
  people.map(person => @family_wide.get(person) else "Someone")
}

fn trimmed(take album: Album, trim: Trim) -> Album {
  album.move_cut(trim.photo, trim.distance)
  album
}

// Otherwise Undo would wipe out what another tab has done.
fn forget_history() { @history.clear() }

// A tab that was frozen may not have heard what another has saved. `change` catches up by itself,
// so this is for code that looks at the album first.
pub fn catch_up() {
  known = copy @settled
  @saved.read_again()
  if @settled != known { forget_history() }
}

fn newest() -> Album {
  catch_up()
  @settled
}

// If `make_change` fails, nothing has changed.
pub fn change<E>(make_change: fn(edit Album) fails E) fails E {
  var changed = newest()
  make_change(edit changed)
  if changed == @settled { return }
  @history.record(@settled)
  @saved.set(changed)
}

pub fn undo() {
  var restored = newest()
  if @history.undo(edit restored) { @saved.set(restored) }
}

pub fn redo() {
  var restored = newest()
  if @history.redo(edit restored) { @saved.set(restored) }
}

pub fn hold_cut(photo: PhotoId?, distance: Int) { @trim = Trim { photo, distance } }

// A cut that's removed in the middle of a drag never hears its release.
task drop_stale_trim {
  restart on @settled

  @trim = none
}

pub fn release_cut() {
  held = @trim.take() else return
  change(album => album.move_cut(held.photo, held.distance))
}
