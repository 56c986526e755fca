// A made-up family, so that a first visit has something to play with. Its first cut has the usual
// fault: the organizer's own branch is everywhere, and the faraway households are missing.
import ../rules/album { Album }
import ../rules/music { Music, Song, second }
import ../rules/sheets

pub const relatives_sheet: Str = embed "relatives.csv"
pub const photos_sheet: Str = embed "photos.csv"

// The first photos of the sheet are the slides, with these lengths in beats.
const slide_lengths: List<Int> = [8, 4, 8, 4, 8, 4, 4, 8, 4, 6, 6, 8, 8, 4, 4, 8]
const pinned_photos: List<Int> = [1, 3, 13, 16]

// Twenty-four bars at 100 beats a minute.
pub const starting_song = Song { length: 57_600_000, beat_length: 6 * second / 10 }

pub fn example_album() -> Album {
  build() catch _ {
    panic("the example's sheets are sound, and its slides fit its music")
  }
}

fn build() -> Album {
  var album = Album("The Calloway Family Reunion", Music(starting_song))
  sheets.add_sheet(edit album, relatives_sheet)
  sheets.add_sheet(edit album, photos_sheet)
  for photo in 1..=slide_lengths.size { album.put_in_show(photo) }
  for photo in pinned_photos { album.set_pinned(photo, true) }

  album.even_out()
  for position, beats in slide_lengths {
    album.move_cut(position + 1, beats - album.reel.slides[position].beats)
  }

  album
}

expect example_album().reel.slides.map(slide => slide.beats) == slide_lengths
