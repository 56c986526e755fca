// Small albums for the tests of the rules.
import ./album { Album }
import ./family { Household, Person, Year }
import ./music { Music, second }
import ./photo { Photo, Taken }

pub fn music_of(seconds: Int) -> Music {
  Music.of(seconds * second, second) else panic("that isn't a length of music")
}

// Each beat lasts a second. Photo n has the people in `photos[n]` and was taken in 1950 + n, and
// the first few photos are the slides, with these lengths. Person n lives in household n / 2.
pub fn album_of(people: Int, photos: [List<Int>], lengths: [Int]) -> Album {
  var made = Album("Test", music_of(max(lengths.sum(), 1)))
  for id in 0..people {
    made.put_household(id / 2, Household { name: "House {id / 2}" })
    made.put_person(id, Person { name: "Person {id}", household: id / 2 })
  }

  for id, tagged in photos {
    taken = Taken.read("{1950 + id}")
    made.put_photo(id, Photo { caption: "Photo {id}", taken, people: Set.of(tagged) })
    if id < lengths.size {
      made.put_in_show(id) catch _ { panic("each slide has a beat") }
    }
  }

  // Every spare beat is pushed to the last slide, and then each slide takes what it needs.
  for id in 0..lengths.size { made.move_cut(id, -made.reel.beats) }
  for id in reverse 0..lengths.size {
    made.move_cut(id, lengths[..id + 1].sum() - made.reel.start_of(id + 1))
  }

  made
}

pub fn lengths(of: Album) -> List<Int> { of.reel.slides.map(slide => slide.beats) }
pub fn shown(of: Album) -> List<Int> { of.reel.slides.filter_map(slide => slide.photo) }

// Names that repeat, and names that look like a way to tell those apart.
pub table Called | spelling: Str {
  plain          | "John Lee"
  capitals       | "JOHN LEE"
  in_law         | "John Ray"
  first_only     | "John"
  comma          | "John Lee, Jr."
  semicolon      | "John Lee; Sr."
  like_household | "John Lee (Leeds)"
  like_year      | "John Lee (1980)"
  other          | "Ann Lee"
}

pub table Housed | spelling: Str {
  leeds          | "Leeds"
  other_leeds    | "Leeds"
  like_year      | "1980"
  like_both      | "Leeds, 1980"
  punctuated     | "Tom; June (UK)"
}

pub table Birth | year: Year? {
  unknown       | none
  early         | 1950
  late          | 1980
}

pub data Namesake { called: Called, housed: Housed, birth: Birth }
pub type Namesakes = List<Namesake> where it.size <= 8

// Person n is `people[n]`.
pub fn album_with(people: [Namesake]) -> Album {
  var made = Album("Test", music_of(8))
  for home in Housed.all {
    made.put_household(Int(home), Household { name: home.spelling })
  }

  for id, it in people {
    made.put_person(id, Person {
      name: it.called.spelling,
      household: Int(it.housed),
      born: it.birth.year,
    })
  }

  made
}

// What may stand between two words of a name. Two marks are the same just if they count as the
// same.
pub table Mark    | spelling: Str       | counts_as: Str {
  space           | " "                 | " "
  two_spaces      | "  "                | " "
  no_break        | "\u{a0}"            | " "
  narrow          | "\u{202f}"          | " "
  ideographic     | "\u{3000}"          | " "
  mixed_run       | "\u{2009}\t\u{a0} " | " "
  apostrophe      | "'"                 | "'"
  left_single     | "‘"                 | "'"
  right_single    | "’"                 | "'"
  quote           | `"`                 | `"`
  left_double     | "“"                 | `"`
  right_double    | "”"                 | `"`
  accented        | "é"                 | "é"
  capital         | "É"                 | "é"
  combining       | "e\u{301}"          | "é"
  unaccented      | "e"                 | "e"
  nothing         | ""                  | ""
  two_apostrophes | "''"                | "''"
  acute           | "´"                 | "´"
  low_double      | "„"                 | "„"
  hyphen          | "-"                 | "-"
  dash            | "–"                 | "–"
}

pub fn Mark.between(self, before: Str, after: Str) -> Text { "{before}{@spelling}{after}" }
