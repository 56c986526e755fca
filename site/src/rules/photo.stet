import json { Json }
import time
import ./attachment { Attachment }
import ./family { PersonId, Year }

const month_names: List<Text> = [
  "January", "February", "March", "April", "May", "June", "July", "August", "September", "October",
  "November", "December",
]

pub type Month = Int where 1 <= it <= 12
pub type Day = Int where 1 <= it <= 31

// The back of an old photo often gives only a year, or a month.
pub data Taken { year: Year, month: Month? = none, day: Day? = none }

pub data Photo {
  caption: Text,
  taken: Taken? = none,
  people: Set<PersonId> = Set(),
  is_pinned: Bool = false,
  picture: Attachment? = none,
}

Photo is Json

// Reads 1962, 1962-07 or 1962-07-14.
pub fn Taken.read(text: Str) -> Taken? {
  var numbers = List<Int>()
  for part in text.trim().split('-') { numbers.push(try part.parse_digits(10)) }

  match numbers {
    [year] => Taken { year: try Year.of(year) }
    [year, month] => Taken { year: try Year.of(year), month: try Month.of(month) }
    [year, month, day] => {
      date = try time.Date.of(year, month, day)
      Taken { year: try Year.of(year), month: date.month, day: date.day }
    }
    else => none
  }
}

// The form that `read` takes, which also sorts in order of time.
pub fn Taken.digits(self) -> Text {
  month = @month else return "{@year}"
  day = @day else return "{@year}-{month.zero_pad(2)}"
  "{@year}-{month.zero_pad(2)}-{day.zero_pad(2)}"
}

pub fn Taken.in_words(self) -> Text {
  month = month_names[(@month else return "{@year}") - 1]
  day = @day else return "{month} {@year}"
  "{month} {day}, {@year}"
}

pub fn Photo.date_in_words(self) -> Text { @taken?.in_words() else "Undated" }

// A date that's known only to the year or the month comes at its start, and no date comes last.
pub spec fn is_earlier(first: Taken?, second: Taken?) -> Bool {
  a = first else return false
  b = second else return true
  if a.year != b.year { return a.year < b.year }
  if a.month != b.month { return (a.month else 0) < (b.month else 0) }
  (a.day else 0) < (b.day else 0)
}

// Photos sort by this, with the undated ones last.
pub fn Photo.date_order(self) -> Int {
  taken = @taken else return Int.max_value()
  taken.year * 10_000 + (taken.month else 0) * 100 + (taken.day else 0)
}
