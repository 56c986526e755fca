// A picture or a recording is too large to go in the album, which only names it. The name comes
// from the file itself, so choosing the same file on another computer puts it back in its place.
// Two scans may well share a name and a size, so only the checksum tells them apart. An older show
// has none.
pub data Attachment { name: Text, size: Int, checksum: Text? = none }

pub fn Attachment.key(self) -> Text {
  checksum = @checksum else return "{@size}/{@name}"
  "{checksum}/{@size}/{@name}"
}

// What an older show would call the same file.
pub fn Attachment.without_checksum(self) -> Attachment { Attachment { ..self, checksum: none } }

// Whether a show that names this other file means this one.
pub fn Attachment.is_named_by(self, named: Attachment?) -> Bool {
  named == self or named == @without_checksum()
}

// The name without its extension.
pub fn Attachment.title(self) -> Text { @name.cut_last('.').0 }
