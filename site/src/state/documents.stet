// Starting, opening and saving whole shows. Each is a change like any other, so Undo takes it back.
import browser
import json
import widgets/dialog
import widgets/toasts
import ../example/example { example_album, starting_song }
import ../rules/album { Album }
import ../rules/cut_list { cut_list }
import ../rules/music { Music }
import ./media
import ./player
import ./project
import ./spotlight

pub action start_afresh() {
  skip if running

  await replace_with(Album("Our Family Reunion", Music(starting_song)))
}

pub action open_example() {
  skip if running

  await replace_with(example_album())
}

pub action open(file: File) {
  skip if running

  opened = json.try_decode<Album>(await Files.read_text(file) else "") else return toasts.show(
    "{Files.name(file)} isn't a show that was saved here, or it's damaged.",
    kind: :error,
  )

  await replace_with(opened)
}

fn replace_with(next: Album) {
  is_wanted = project.is_example
    or await dialog.confirm(
      "Replace “{project.settled.title}”?",
      detail: "Undo brings it back until you close this tab. To keep it for good, save it to a file first.",
      accept: "Replace",
      is_destructive: true,
    )
  if not is_wanted { return }

  player.pause()
  player.seek(0)
  spotlight.follow(none)
  project.change(album => album = next)
}

pub fn save() { download(json.encode(project.settled), "json") }

// Without the byte-order mark, Excel garbles accented names.
pub fn save_cut_list() { download("\u{feff}{cut_list(project.settled)}", "csv") }

fn download(text: Str, extension: Str) {
  name = if project.settled.title.is_blank() { "Slideshow" } else { project.settled.title }
  Files.download(File([text], "{name}.{extension}"))
}

// Files aren't deleted along with their photos, since Undo or a saved show may want them again.
pub action delete_unused_media() {
  skip if running

  is_wanted = await dialog.confirm(
    "Delete the pictures and recordings that this show doesn't use?",
    detail: "Only this browser's copies are deleted. Undo won't bring them back.",
    accept: "Delete",
    is_destructive: true,
  )
  if not is_wanted { return }

  project.catch_up()
  pictures = project.settled.photos.values().filter_map(photo => photo.picture)
  count = await media.delete_all_but(pictures + project.settled.music.recordings())
  toasts.show("Deleted {count.with_noun("file", "files")}.")
}
