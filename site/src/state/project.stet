// The album that is open, which is saved in the browser.
import storage
import ../example/example { example_album }
import ../rules/album { Album }
import ../views/colors

live saved = storage.slot("album", example_album(), area: :unsent)

pub live album: Album = @saved.value
pub live hues = colors.household_hues(@album.family)
