import ./attachment { Attachment }
import ./helpers { album_of, dance_album }
import ./music { BeatLength, Music, Song }

fn read_back(album: Album) -> List<List<Text>> { csv.rows(cut_list(album), ',') }

test "the cut list counts the lead-in and the tail, and rounds each cut to the millisecond" {
  // At 92.5 beats a minute, the cuts are at 0.3125 + 4 × 0.648649 and 0.3125 + 6 × 0.648649
  // seconds.
  var album = album_of(2, [[0], [1, 0], []], [4, 2, 6])
  album.correct_songs(Music(Song { length: 8_500_700, beat_length: 648_649, first_beat: 312_500 }))
  album.put_photo(2, Photo {
    caption: `The "big" barn, York`,
    picture: Attachment { name: "barn.jpg", size: 1 },
  })

  expect read_back(album) == [
    ["Slide", "Starts", "Ends", "Beats", "Caption", "Date", "People", "Picture", "Song"],
    ["1", "0.000", "2.907", "4", "Photo 0", "1950", "Person 0", "", "Music box"],
    ["2", "2.907", "4.204", "2", "Photo 1", "1951", "Person 1; Person 0", "", "Music box"],
    ["3", "4.204", "8.501", "6", `The "big" barn, York`, "", "", "barn.jpg", "Music box"],
  ]
}

test "a show with no photos is one title card, as long as the music" {
  album = Album("Test", Music(Song { length: 3600 * second, beat_length: 700_000, first_beat: 1 }))
  expect read_back(album)[1..]
    == [["1", "0.000", "3600.000", "5142", "Title card", "", "", "", "Music box"]]
}

test "the cut list goes by real time, and names the song in which each slide starts" {
  var album = dance_album()
  expect read_back(album)[1..].map(cells => "{cells[1]} {cells[2]} {cells[8]}")
    == ["0.000 4.500 Waltz", "4.500 9.500 Waltz", "9.500 11.500 Polka", "11.500 13.700 Polka"]
  album.move_cut(1, -1)
  expect read_back(album)[2..4].map(cells => "{cells[1]} {cells[2]} {cells[8]}")
    == ["4.500 7.500 Waltz", "7.500 11.500 Waltz"]
}

// The longest of these shows is a little under an hour.
type Length = Int where 1 <= it <= 290
type Lengths = List<Length> where 1 <= it.size <= 8
type LeadIn = Int where 0 <= it <= 100 * second

// Whether text such as 2.907 is this many microseconds, to the nearest millisecond.
fn reads_as(seconds: Str, time: Int) -> Bool {
  (whole, some(thousandths)) = seconds.cut('.') else return false
  written = "{whole}{thousandths}".to_int() else return false
  thousandths.size == 3 and (written * 1000 - time).abs() <= 500
}

test "at any tempo and lead-in, the listed cuts are on the beat and fill the music" (
  lengths: Lengths,
  beat_length: BeatLength,
  first_beat: LeadIn,
  spare: u32,
) {
  beats = lengths.map(length => Int(length))
  length = first_beat + beats.sum() * beat_length + Int(spare) % beat_length
  var album = album_of(0, beats.map(_ => List<Int>()), beats)
  album.correct_songs(Music(Song { length, beat_length, first_beat }))

  rows = read_back(album)[1..]
  expect rows.map(cells => cells[3]) == beats.map(count => "{count}")
  expect rows[0][1] == "0.000" and reads_as(rows[rows.size - 1][2], length)
  for cut in 1..rows.size {
    expect rows[cut][1] == rows[cut - 1][2]
    expect reads_as(rows[cut][1], first_beat + beats[..cut].sum() * beat_length)
  }
}
