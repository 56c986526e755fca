// Small albums for the tests of the rules.
import ./album { Album }
import ./attachment { Attachment }
import ./family { Household, Person, Year }
import ./music { Music, Song, second }
import ./photo { Photo, Taken }

pub const first_names: List<Text> = ["Ann", "Bob", "Cy", "Di", "Eve", "Flo", "Gus", "Hal", "Ivy"]

pub fn music_of(seconds: Int) -> Music {
  Music(Song.of(seconds * second, second) else panic("that isn't a length of music"))
}

// Each beat lasts a second. Photo n has the people in `photos[n]` and was taken in 1950 + n, and
// the first few photos are the slides, with these lengths. Person n lives in household n / 2.
pub fn album_among(names: [Text], photos: [List<Int>], lengths: [Int]) -> Album {
  var made = Album("Test", music_of(max(lengths.sum(), 1)))
  for id, name in names {
    made.put_household(id / 2, Household { name: "House {id / 2}" })
    made.put_person(id, Person { name, household: id / 2 })
  }

  for id, tagged in photos {
    taken = Taken.read("{1950 + id}")
    made.put_photo(id, Photo { caption: "Photo {id}", taken, people: Set.of(tagged) })
    if id < lengths.size {
      made.put_in_show(id) catch _ { panic("each slide has a beat") }
    }
  }

  trim(edit made, lengths)
  made
}

// The same, for people who are called Person 0, Person 1 and so on.
pub fn album_of(people: Int, photos: [List<Int>], lengths: [Int]) -> Album {
  album_among(List.filled_by(people, id => "Person {id}"), photos, lengths)
}

// Every spare beat is pushed to the last slide, and then each slide takes what it needs.
pub fn trim(edit made: Album, lengths: [Int]) {
  for id in 0..lengths.size { made.move_cut(id, -made.reel.beats) }
  for id in reverse 0..lengths.size {
    made.move_cut(id, lengths[..id + 1].sum() - made.reel.start_of(id + 1))
  }
}

// Each has 8 beats. Waltz's last beat lasts from 7.5 to 9.5 seconds.
pub const waltz = Song {
  length: 9_300_000,
  beat_length: second,
  first_beat: 500_000,
  recording: Attachment { name: "Waltz.wav", size: 1 },
}

pub const polka = Song {
  length: 4_400_000,
  beat_length: 500_000,
  first_beat: 200_000,
  recording: Attachment { name: "Polka.wav", size: 1 },
}

pub fn music_box(bars: Int, tempo: Int) -> Song {
  Song.of(bars * 4 * (60 * second / tempo), 60 * second / tempo) else panic("that isn't a song")
}

pub fn medley(songs: [Song]) -> Music { Music.of(songs) else panic("that isn't a list of songs") }

// Waltz and then Polka, with 16 beats shared among slides of Ann; Bob; Cy, Di and Eve; and Flo.
// Photo 4 is of Ann, Gus, Hal and Ivy, and Photo 5 of Flo, Gus, Hal and Ivy.
pub fn dance_album(beats: [Int] = [4, 4, 4, 4]) -> Album {
  var made = album_among(first_names, [[0], [1], [2, 3, 4], [5], [0, 6, 7, 8], [5, 6, 7, 8]], beats)
  made.rearrange_songs(medley([waltz, polka])) catch _ { panic("it has as many beats as before") }
  trim(edit made, beats)
  made
}

// Waltz and two slides of 4 beats, as they were saved while the music was one song.
pub const older_album = """
  \{"title":"Old","good_look":2000000,"recording":\{"name":"Waltz.wav","size":1},
  "music":\{"length":9300000,"beat_length":1000000,"first_beat":500000},
  "reel":\{"slides":[\{"photo":1,"beats":4},\{"photo":2,"beats":4}],"beats":8},
  "family":\{"households":[[1,\{"name":"Leeds"}]],"people":[[1,\{"name":"Ann","household":1}]]},
  "photos":[[1,\{"caption":"Barn","people":[1],"is_pinned":true}],
  [2,\{"caption":"Lake","people":[],"is_pinned":false}]]}
  """

// When each cut comes, in milliseconds.
pub fn cuts(of: Album) -> List<Int> {
  List.filled_by(of.reel.slides.size - 1, i => of.music.time_of(of.reel.start_of(i + 1)) / 1000)
}

pub fn lengths(of: Album) -> List<Int> { of.reel.slides.map(slide => slide.beats) }
pub fn shown(of: Album) -> List<Int> { of.reel.slides.filter_map(slide => slide.photo) }

// Names that repeat, and names that look like a way to tell those apart.
pub table Called | spelling: Str {
  plain          | "John Lee"
  capitals       | "JOHN LEE"
  in_law         | "John Ray"
  first_only     | "John"
  comma          | "John Lee, Jr."
  semicolon      | "John Lee; Sr."
  like_household | "John Lee (Leeds)"
  like_year      | "John Lee (1980)"
  other          | "Ann Lee"
}

pub table Housed | spelling: Str {
  leeds          | "Leeds"
  other_leeds    | "Leeds"
  like_year      | "1980"
  like_both      | "Leeds, 1980"
  punctuated     | "Tom; June (UK)"
}

pub table Birth | year: Year? {
  unknown       | none
  early         | 1950
  late          | 1980
}

pub data Namesake { called: Called, housed: Housed, birth: Birth }
pub type Namesakes = List<Namesake> where it.size <= 8

// Person n is `people[n]`.
pub fn album_with(people: [Namesake]) -> Album {
  var made = Album("Test", music_of(8))
  for home in Housed.all {
    made.put_household(Int(home), Household { name: home.spelling })
  }

  for id, it in people {
    made.put_person(id, Person {
      name: it.called.spelling,
      household: Int(it.housed),
      born: it.birth.year,
    })
  }

  made
}

// What may stand between two words of a name. Two marks are the same just if they count as the
// same.
pub table Mark    | spelling: Str       | counts_as: Str {
  space           | " "                 | " "
  two_spaces      | "  "                | " "
  no_break        | "\u{a0}"            | " "
  narrow          | "\u{202f}"          | " "
  ideographic     | "\u{3000}"          | " "
  mixed_run       | "\u{2009}\t\u{a0} " | " "
  apostrophe      | "'"                 | "'"
  left_single     | "‘"                 | "'"
  right_single    | "’"                 | "'"
  quote           | `"`                 | `"`
  left_double     | "“"                 | `"`
  right_double    | "”"                 | `"`
  accented        | "é"                 | "é"
  capital         | "É"                 | "é"
  combining       | "e\u{301}"          | "é"
  unaccented      | "e"                 | "e"
  nothing         | ""                  | ""
  two_apostrophes | "''"                | "''"
  acute           | "´"                 | "´"
  low_double      | "„"                 | "„"
  hyphen          | "-"                 | "-"
  dash            | "–"                 | "–"
}

pub fn Mark.between(self, before: Str, after: Str) -> Text { "{before}{@spelling}{after}" }
