// Downloading the show or its cut list, and deleting the files that it no longer uses.
import browser
import json
import widgets/dialog
import widgets/toasts
import ../rules/cut_list { cut_list }
import ./media
import ./project

pub fn save() { download(json.encode(project.settled), "json") }

// Without the byte-order mark, Excel garbles accented names.
pub fn save_cut_list() { download("\u{feff}{cut_list(project.settled)}", "csv") }

fn download(text: Str, extension: Str) {
  name = if project.settled.title.is_blank() { "Slideshow" } else { project.settled.title }
  Files.download(File([text], "{name}.{extension}"))
}

// Files aren't deleted along with their photos, since Undo or a saved show may want them again.
pub action delete_unused_media() {
  skip if running

  is_wanted = await dialog.confirm(
    "Delete the pictures and recordings that this show doesn't use?",
    detail: "Only this browser's copies are deleted. Undo won't bring them back.",
    accept: "Delete",
    is_destructive: true,
  )
  if not is_wanted { return }

  project.catch_up()
  pictures = project.settled.photos.values().filter_map(photo => photo.picture)
  count = await media.delete_all_but(pictures + project.settled.music.recordings())
  toasts.show("Deleted {count.with_noun("file", "files")}.")
}
