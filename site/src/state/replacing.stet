// Replacing the open show with another. The page asks first, and keeps the one that's replaced if
// the browser has room. Either way it's one step to undo.
import json
import widgets/dialog
import widgets/toasts
import ../example/example { example_album, starting_song }
import ../rules/album { Album }
import ../rules/music { Music }
import ../views/wording
import ./history { Shows }
import ./kept_show
import ./player
import ./project
import ./spotlight

const no_room =
  "This browser has no room to keep it, so File can't bring it back. Save it to a file first."

pub action start_afresh() {
  skip if running

  await replace_with(Album("Our Family Reunion", Music(starting_song)))
}

pub action open_example() {
  skip if running

  await replace_with(example_album())
}

pub action open_file(file: File) {
  skip if running

  opened = json.try_decode<Album>(await Files.read_text(file) else "") else return toasts.show(
    "{Files.name(file)} isn't a show that was saved here, or it's damaged.",
    kind: :error,
  )

  await replace_with(opened)
}

pub action reopen_kept() {
  skip if running

  kept = copy kept_show.album else return
  await replace_with(kept.value)
}

// What's to become of the open show.
type Decision = leave_open | keep | discard

fn replace_with(next: Album, may_have_room: Bool = true) {
  match await ask_to_replace(next, may_have_room) {
    :leave_open => return
    :discard => project.change(album => album = copy next)
    :keep => if not keep_and_open(next) {
      // The question said that the show would be kept, so it has to be asked again.
      return await replace_with(next, may_have_room: false)
    }
  }

  player.pause()
  player.seek(0)
  spotlight.follow(none)
}

// The untouched example is discarded without a question.
fn ask_to_replace(next: Album, may_have_room: Bool) -> Decision {
  project.catch_up()
  if project.is_example { return :discard }

  has_room = may_have_room and has_room_to_keep(next)
  kept = copy kept_show.album
  is_wanted = await dialog.confirm(
    "Replace {wording.title(project.settled)}?",
    detail: if has_room { promise(next) } else { no_room },
    accept: "Replace",
    is_destructive: true,
  )
  if not is_wanted { return :leave_open }

  // If another tab has kept a show meanwhile, the question didn't name the one that would be lost.
  project.catch_up()
  if kept_show.album != kept { return await ask_to_replace(next, has_room) }
  if has_room and not project.is_example { :keep } else { :discard }
}

fn promise(next: Album) -> Text {
  terms = "The open show will be kept in this browser, and File brings it back until you replace another show. Its pictures and music stay until you delete unused ones. To keep it for good, save it to a file first."
  if kept_show.album is some(kept) and kept.value != project.settled and kept.value != next {
    return "The show that you replaced before, {wording.title(kept.value)}, would be lost. {terms}"
  }

  terms
}

// Whether `keep_and_open` is likely to succeed. A browser only tells by refusing a write.
fn has_room_to_keep(next: Album) -> Bool {
  growth = max(json.encode(project.settled).size, json.encode(next).size)
    - json.encode(kept_show.album).size
  fits = Storage.set(:unsent, "trial", " ".repeat(max(growth, 0)))
  _ = Storage.set(:unsent, "trial", none)
  fits
}

// The open show takes the place of the kept one. Returns false, and changes nothing, if the browser
// has no room.
fn keep_and_open(next: Album) -> Bool {
  project.catch_up()
  before = history.now()
  if not kept_show.save_both(Shows { open: next, kept: Frozen.of(before.open) }) { return false }
  history.record(before)
  true
}
