// The pictures and recordings that this browser keeps.
import router
import storage
import xxh
import widgets/toasts
import ../rules/attachment { Attachment }

const prefix = "media/"

// A recording may be too large to read all at once.
const piece_size = 1 << 22

// A file that has been chosen, and isn't kept yet.
pub data Upload { attachment: Attachment, file: File }

var files = Map<Text, File>()
var outside_changes = 0

pub var is_loaded = false

live other_tabs = storage.watch(prefix, on.outside_change: @outside_changes += 1)

task load {
  restart on @outside_changes

  for (key, file) in await Storage.files(prefix) else [] { @files[key] = file }
  @is_loaded = true
}

// Returns none if the file can't be read.
pub fn attachment_for(file: File) -> Attachment? {
  size = Files.size(file)
  var hash = xxh.Xxh64.new()
  for start in 0..size by piece_size {
    piece = try await Files.read_bytes(Files.slice(file, start, start + piece_size))
    hash.add(piece)
  }

  Attachment { name: Files.name(file), size, checksum: hash.digest().hex(16) }
}

pub fn file_of(attachment: Attachment?) -> File? { try @files.get(prefix + (try attachment).key()) }

// Call this once the album names the file, or it could be deleted as unused.
pub action keep(attachment: Attachment, file: File) {
  overlap if running

  key = prefix + attachment.key()
  @files[key] = file
  if not await Storage.set_file(key, file) {
    toasts.show(
      "This browser couldn't keep {attachment.name}, so it will be gone after a reload.",
      kind: :error,
    )
  }
}

task ask_before_leaving {
  run while keep.running

  await router.ask_before_leaving("Leave before the files have been stored?")
}

// Returns how many files it deleted.
pub fn delete_all_but(wanted: [Attachment]) -> Int {
  kept = Set.of(wanted.map(attachment => prefix + attachment.key()))
  var count = 0
  for key in @files.keys().filter(key => not kept.has(key)) {
    if await Storage.set_file(key, none) {
      _ = @files.swap_remove(key)
      count += 1
    }
  }

  count
}
