// The pictures and recordings that this browser keeps.
import storage
import widgets/toasts
import ../rules/attachment { Attachment }

const prefix = "media/"

var files = Map<Text, File>()
var outside_changes = 0

pub var is_loaded = false

live other_tabs = storage.watch(prefix, on.outside_change: @outside_changes += 1)

task load {
  restart on @outside_changes

  for (key, file) in await Storage.files(prefix) else [] { @files[key] = file }
  @is_loaded = true
}

pub fn attachment_for(file: File) -> Attachment {
  Attachment { name: Files.name(file), size: Files.size(file) }
}

pub fn file_of(attachment: Attachment?) -> File? { try @files.get(prefix + (try attachment).key()) }

pub action keep(attachment: Attachment, file: File) {
  queue if running

  key = prefix + attachment.key()
  @files[key] = file
  if not await Storage.set_file(key, file) {
    toasts.show(
      "This browser couldn't keep {attachment.name}, so it will be gone after a reload.",
      kind: :error,
    )
  }
}

// Returns how many files it deleted.
pub fn delete_all_but(wanted: [Attachment]) -> Int {
  kept = Set.of(wanted.map(attachment => prefix + attachment.key()))
  var count = 0
  for key in @files.keys().filter(key => not kept.has(key)) {
    if await Storage.set_file(key, none) {
      _ = @files.swap_remove(key)
      count += 1
    }
  }

  count
}
