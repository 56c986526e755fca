// How times, lists and titles are written. What a person is called is up to rules/naming.stet.
import ../rules/album { Album }
import ../rules/family { PersonId }
import ../rules/music { Song, leeway, second }
import ../rules/screen_time { Census }

// Semicolons take the place of commas if a name has a comma of its own.
fn separator_for(names: [Text]) -> Str {
  if names.any(name => name.has(',')) { "; " } else { ", " }
}

pub fn joined(names: [Text]) -> Text { names.join(separator_for(names)) }

// Writes "Ann, Bob and Cy", or "Ann, Bob and 5 others" if there are more than `most`.
pub fn listed(names: [Text], most: Size = 6) -> Text {
  if names.size > most and most >= 1 {
    return "{joined(names[..most - 1])} and {names.size - most + 1} others"
  }

  last = names.last() else return ""
  if names.size == 1 {
    last
  } else {
    "{names[..names.size - 1].join(separator_for(names))} and {last}"
  }
}

// The slides that have any of these people, counted from 1.
pub fn slide_numbers(album: Album, people: Set<PersonId>) -> List<Text> {
  var numbers = List<Text>()
  for position, slide in album.reel.slides {
    if album.people_in(slide.photo).has_any(people) { numbers.push("{position + 1}") }
  }

  numbers
}

// Rounds down from the nearest thousandth, so that a good look shows just if it counts as one.
pub fn seconds(time: Int) -> Text {
  tenths = (time + leeway) / (second / 10)
  if time > 0 and tenths == 0 { return "under 0.1 s" }
  "{tenths / 10}.{tenths % 10} s"
}

pub fn clock(time: Int) -> Text {
  whole = (time + leeway) / second
  "{whole / 60}:{(whole % 60).zero_pad(2)}"
}

pub fn title(show: Album) -> Text {
  if show.title.is_blank() { "the untitled show" } else { "“{show.title}”" }
}

pub fn song(played: Song) -> Text { "{played.name()} · {played.tempo().to_fixed(0)} bpm" }

pub fn shortened(text: Str, most_letters: Int) -> Text {
  if text.char_count() <= most_letters { return text }
  var start = ""
  for letter in text.chars {
    if start.char_count() < most_letters - 1 { start.push_char(letter) }
  }

  "{start}…"
}

// How someone fares over the whole show.
pub fn fortune(census: Census, person: PersonId) -> Text {
  match census.standing_of(person) {
    :seen => "{seconds(census.time_of(person))} in all"
    :glimpsed => "only glimpsed, {seconds(census.time_of(person))} in all"
    :left_out => "left out"
    :set_aside => "only in photos set aside"
    :unphotographed => "in no photo"
  }
}

expect shortened("Zoë", 3) == "Zoë" and shortened("Éléonore", 4) == "Élé…"
expect listed([]) == "" and listed(["A"]) == "A" and listed(["A", "B", "C"]) == "A, B and C"
expect listed(["A", "B", "C", "D"], most: 3) == "A, B and 2 others"
expect listed(["A", "B", "C, Jr."]) == "A; B and C, Jr."
expect listed(["A, Jr.", "B", "C", "D"], most: 3) == "A, Jr.; B and 2 others"
expect [0, 99_499, 999_499, 12_340_000].map(seconds) == ["0.0 s", "under 0.1 s", "0.9 s", "12.3 s"]
expect [99_500, 999_500].map(seconds) == ["0.1 s", "1.0 s"]
expect clock(65_900_000) == "1:05" and clock(59_999_500) == "1:00"
