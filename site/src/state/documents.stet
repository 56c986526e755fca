// Starting, opening and saving whole shows. Each is a change like any other, so Undo takes it back.
import browser
import json
import widgets/dialog
import widgets/toasts
import ../example/example { example_album, starting_song }
import ../rules/album { Album }
import ../rules/cut_list { cut_list }
import ../rules/music { Music }
import ../views/wording
import ./media
import ./player
import ./project
import ./spotlight

const no_room =
  "This browser has no room to keep it, so File can't bring it back. Save it to a file first."

pub action start_afresh() {
  skip if running

  await replace_with(Album("Our Family Reunion", Music(starting_song)))
}

pub action open_example() {
  skip if running

  await replace_with(example_album())
}

pub action open(file: File) {
  skip if running

  opened = json.try_decode<Album>(await Files.read_text(file) else "") else return toasts.show(
    "{Files.name(file)} isn't a show that was saved here, or it's damaged.",
    kind: :error,
  )

  await replace_with(opened)
}

pub action bring_back() {
  skip if running

  kept = copy project.kept else return
  await replace_with(kept.value)
}

fn replace_with(next: Album) {
  if not await open_if_agreed(next) { return }
  player.pause()
  player.seek(0)
  spotlight.follow(none)
}

// It asks again if what it said is no longer true by the time of the answer.
fn open_if_agreed(next: Album) -> Bool {
  var has_room = true
  loop {
    project.catch_up()
    if project.is_example { break }

    has_room = has_room and project.has_room_to_keep(next)
    kept = copy project.kept
    is_wanted = await dialog.confirm(
      "Replace {wording.title(project.settled)}?",
      detail: if has_room { promise(next) } else { no_room },
      accept: "Replace",
      is_destructive: true,
    )
    if not is_wanted { return false }

    project.catch_up()
    if project.kept != kept { continue }
    if project.is_example or not has_room { break }
    if project.keep_and_open(next) { return true }
    has_room = false
  }

  project.change(album => album = next)
  true
}

fn promise(next: Album) -> Text {
  terms = "The open show will be kept in this browser, and File brings it back until you replace another show. Its pictures and music stay until you delete unused ones. To keep it for good, save it to a file first."
  if project.kept is some(kept) and kept.value != project.settled and kept.value != next {
    return "The show that you replaced before, {wording.title(kept.value)}, would be lost. {terms}"
  }

  terms
}

pub fn save() { download(json.encode(project.settled), "json") }

// Without the byte-order mark, Excel garbles accented names.
pub fn save_cut_list() { download("\u{feff}{cut_list(project.settled)}", "csv") }

fn download(text: Str, extension: Str) {
  name = if project.settled.title.is_blank() { "Slideshow" } else { project.settled.title }
  Files.download(File([text], "{name}.{extension}"))
}

// Files aren't deleted along with their photos, since Undo or a saved show may want them again.
pub action delete_unused_media() {
  skip if running

  is_wanted = await dialog.confirm(
    "Delete the pictures and recordings that this show doesn't use?",
    detail: "Only this browser's copies are deleted. Undo won't bring them back.",
    accept: "Delete",
    is_destructive: true,
  )
  if not is_wanted { return }

  project.catch_up()
  pictures = project.settled.photos.values().filter_map(photo => photo.picture)
  count = await media.delete_all_but(pictures + project.settled.music.recordings())
  toasts.show("Deleted {count.with_noun("file", "files")}.")
}
