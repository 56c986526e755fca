// The show as a spreadsheet, for whoever will put it together in a video editor.
import csv
import ./album { Album }
import ./music { second }
import ./naming { Names }
import ./photo { Photo }

pub fn cut_list(album: Album) -> Text {
  names = Names(album.family, :cut_list)
  var sheet = csv.Writer.for_people(',')
  sheet.write_row([
    "Slide", "Starts", "Ends", "Beats", "Caption", "Date", "People", "Picture", "Song",
  ])
  for position, slide in album.reel.slides {
    photo: read Photo? = if slide.photo is some(id) { album.photos.get(id) } else { none }
    sheet.write_row([
      "{position + 1}",
      time_of_cut(album, position),
      time_of_cut(album, position + 1),
      "{slide.beats}",
      album.caption_of(slide.photo),
      photo?.taken?.in_words() else "",
      names.of_list(album.family, album.people_in(slide.photo).keys()).join("; "),
      photo?.picture?.name else "",
      album.music.songs[album.music.song_at(album.reel.start_of(position))].name(),
    ])
  }

  sheet.take_text()
}

// In seconds, to the millisecond.
fn time_of_cut(album: Album, position: Size) -> Text {
  (F64(album.music.time_of(album.reel.start_of(position))) / F64(second)).to_fixed(3)
}
