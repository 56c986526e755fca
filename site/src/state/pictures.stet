// Real pictures, which take the place of placeholder cards.
import browser
import widgets/toasts
import ../rules/family { unused_id }
import ../rules/photo { Photo }
import ../views/wording
import ./media { Upload }
import ./project

// That's enough for a projector, and keeps hundreds of pictures light.
const longest_side = 1920.0

// Makes the copy that's to be kept. Returns none if the browser can't show this kind of file.
pub fn take_in(file: File) -> Upload? {
  smaller = await shrunk(file, "white") catch _ { return none }
  Upload { attachment: try await media.attachment_for(file), file: smaller }
}

// A JPEG has nothing see-through, so the picture is laid on paper of this color.
fn shrunk(file: File, paper: Str) -> File {
  bitmap = await window.create_image_bitmap(file)
  scale = min(longest_side / F64(max(bitmap.width, bitmap.height)), 1.0)
  (width, height) = ((F64(bitmap.width) * scale).ceil(), (F64(bitmap.height) * scale).ceil())
  canvas = OffscreenCanvas(width, height)
  pen = canvas.get_context("2d") else panic("a new canvas has a 2D context")
  pen.fill_style = paper
  pen.fill_rect(0, 0, width, height)
  pen.draw_image(bitmap, 0, 0, width, height)
  bitmap.close()
  File(
    [await canvas.convert_to_blob(quality: 0.88, type: "image/jpeg")],
    Files.name(file),
    type: "image/jpeg",
  )
}

// Lists a photo for each picture, unless one already names it.
pub action add_all(files: List<File>) {
  queue if running

  var taken = List<Upload>(), refused = List<Text>()
  for file in files {
    upload = await take_in(file) else {
      refused.push(Files.name(file))
      continue
    }

    taken.push(await matched_to_older_show(upload, file, taken))
  }

  project.catch_up()
  listed_before = project.settled.photos.size
  project.change(album => {
    for picture in taken.map(upload => upload.attachment) {
      if album.photos.any((_, photo) => photo.picture == picture) { continue }
      album.put_photo(unused_id(album.photos), Photo { caption: picture.title(), picture })
    }
  })

  for upload in taken { media.keep(upload.attachment, upload.file) }

  added = project.settled.photos.size - listed_before
  if added > 0 {
    toasts.show(
      "Listed {added.with_noun("photo", "photos")}. Use Edit to say who's in each.",
      kind: :success,
    )
  }

  if not refused.is_empty() {
    toasts.show("This browser can't show {wording.listed(refused, most: 3)}.", kind: :error)
  }
}

// An older show names its pictures without checksums. An upload takes such a name, and so goes back
// to its place, unless an earlier one has taken it or the browser has a different picture under it.
fn matched_to_older_show(upload: Upload, original: File, earlier: [Upload]) -> Upload {
  older = upload.attachment.without_checksum()
  is_wanted = project.settled.photos.any((_, photo) => photo.picture == older)
    and earlier.all(other => other.attachment != older)
  if not is_wanted { return upload }
  if media.file_of(older) is some(kept)
      and not await is_copy_on_white_or_black(kept, upload, original) {
    return upload
  }

  Upload { ..upload, attachment: older }
}

// An older page laid see-through pictures on black, so a copy that isn't the upload's is compared
// with the original shrunk again in that way.
fn is_copy_on_white_or_black(kept: File, upload: Upload, original: File) -> Bool {
  contents = await Files.read_bytes(kept)
  if contents == await Files.read_bytes(upload.file) { return true }
  on_black = await shrunk(original, "black") catch _ { return false }
  contents == await Files.read_bytes(on_black)
}
