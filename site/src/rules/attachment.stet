// A picture or a recording is too large to go in the album, which only names it. The name comes
// from the file itself, so choosing the same file on another computer puts it back in its place.
pub data Attachment { name: Text, size: Int }

pub fn Attachment.key(self) -> Text { "{@size}/{@name}" }

// The name without its extension.
pub fn Attachment.title(self) -> Text { @name.cut_last('.').0 }
