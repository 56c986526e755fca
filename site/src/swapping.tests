// The suggestions under Swaps, and the lists beside them.
import test_tabs { BrowserTab, css, open_tab }
import ./page_helpers {
  captions, follow, lengths, open_album, open_small, save_elsewhere, saved_album, small_album,
  text_of,
}
import ./rules/album { Album }
import ./rules/helpers { album_of }

with test_tabs

test "the left out, the glimpsed and those in no photo are listed apart" {
  tab = open_small()
  expect text_of(tab, ".roll.left_out li") == "York: Eve"
  expect text_of(tab, ".roll.glimpsed li") == "Leeds: Cy, Di"
  expect text_of(tab, ".roll.unphotographed li") == "York: Flo"
  expect tab.texts(css(".roll .count")) == ["1", "1", "2"]
}

test "a suggestion says what it does, does it, and keeps the cuts" {
  var album = small_album()
  album.set_pinned(0, true)
  tab = open_album(album)
  expect tab.texts(css(".effects > *"))
    == ["Brings in Eve", "A good look at Cy", "First sight of York", "Leaves only a glimpse of Bob"]
  expect text_of(tab, ".suggestion small") == "“Photo 3” replaces slide 3, “Photo 2”"

  tab.click("Swap in Photo 3")
  expect captions(tab) == ["Photo 0", "Photo 1", "Photo 3"] and lengths(tab) == [4, 2, 6]
  expect text_of(tab, ".screen strong") == "Photo 3"
  expect text_of(tab, ".roll.glimpsed li") == "Elders: Bob | Leeds: Di"
  expect tab.texts(css(".roll .count")) == ["0", "1", "2"]
}

test "pinning a slide steers the suggestions away from it, until none is left" {
  tab = open_small()
  expect tab.texts(css(".suggestion small"))
    == ["“Photo 3” replaces slide 1, “Photo 0”", "“Photo 4” replaces slide 1, “Photo 0”"]
  expect tab.count(css(".suggestion:last-child .coming .doll")) == 1
  expect tab.count(css(".suggestion:first-child .coming .doll")) == 2
  expect tab.count(css(".suggestion:first-child .leaving .doll")) == 1
  tab.click("Pin")
  tab.click("Go to the end")
  tab.click("Pin")
  expect tab.count(css(".suggestion")) == 0
  expect text_of(tab, ".no-swaps").starts_with("No safe swap is left")

  tab.click("Add slides for those left out")
  expect captions(tab) == ["Photo 0", "Photo 1", "Photo 2", "Photo 3"]
    and lengths(tab) == [4, 2, 3, 3]
  expect tab.is_visible("Added 1 slide, with beats from the longest.")
  expect text_of(tab, ".roll.left_out .count") == "0"
}

test "a double click makes one swap" {
  tab = open_tab("/")
  tab.double_click(css(".suggestion:first-child button", text: "Swap"))
  tab.click("Undo")
  expect tab.is_disabled("Undo")
}

test "in the example, swaps bring in everyone who's in a photo, as one step" {
  tab = open_tab("/")
  (before, cuts) = (captions(tab), lengths(tab))
  expect text_of(tab, ".roll.left_out .count") == "14"
  tab.click("Swap until none would help")
  expect text_of(tab, ".roll.left_out .count") == "0"
  expect tab.has_text(css(".toast"), "brought in 14 relatives.")
  expect lengths(tab) == cuts
    and [0, 2, 12, 15].all(pinned => captions(tab)[pinned] == before[pinned])
  tab.click("Undo")
  expect captions(tab) == before
}

test "the best nine suggestions are shown, and the rest on request" {
  tab = open_tab("/")
  expect tab.count(css(".suggestion")) == 9
  tab.click("Show 2 more")
  expect tab.count(css(".suggestion")) == 11
}

// Four seconds of Person 0 alone, and an unused photo of them in a crowd of this size.
fn portrait_and_crowd(size: Int) -> Album {
  album_of(size, [[0], List.filled_by(size, person => person)], [4])
}

test "someone's only portrait is traded for a crowd only if they keep a good look" {
  expect text_of(open_album(portrait_and_crowd(4)), ".suggestion small")
    == "“Photo 1” replaces slide 1, “Photo 0”"

  tab = open_album(portrait_and_crowd(5), browser: "another")
  expect tab.count(css(".suggestion")) == 0
  tab.click("Add slides for those left out")
  expect captions(tab) == ["Photo 0", "Photo 1"] and text_of(tab, ".roll.left_out .count") == "0"

  for step in ["Undo", "Screen time"] { tab.click(step) }
  tab.type(css(".good-look select"), "0.5 s")
  tab.click("Swaps")
  expect text_of(tab, ".suggestion small") == "“Photo 1” replaces slide 1, “Photo 0”"
}

test "a swap is refused if another tab has made it unfair" {
  tab = open_album(portrait_and_crowd(4))
  save_elsewhere(tab, portrait_and_crowd(40), is_heard: false)
  tab.click(each("Swap in Photo 1", "Swap until none would help"))
  expect saved_album(tab) == portrait_and_crowd(40)
}

test "those who are only glimpsed may keep their time, but not lose any" {
  var album = album_of(7, [[0, 1, 2, 3, 4], [1], [0, 1, 2, 3, 4, 5], [0, 2, 3, 4, 6]], [4, 4])
  album.set_pinned(1, true)
  expect text_of(open_album(album), ".suggestion small") == "“Photo 3” replaces slide 1, “Photo 0”"
}

test "someone who is on another slide may be cut to a glimpse, as a suggestion and a run both say" {
  var album = album_of(9, [[0], [0, 1], [2, 3, 4, 5, 6, 7, 8]], [4, 1])
  album.set_pinned(1, true)
  tab = open_album(album)
  expect text_of(tab, ".suggestion small") == "“Photo 2” replaces slide 1, “Photo 0”"
  expect text_of(tab, ".effects .dims") == "Leaves only a glimpse of Person 0"
  tab.click("Swap until none would help")
  expect tab.is_visible(
    "Made 1 swap, and brought in 7 relatives. That leaves only a glimpse of Person 0."
  )
}

test "good news about someone who's followed isn't given as news about everyone" {
  tab = open_small()
  follow(tab, "Ann")
  expect text_of(tab, ".no-swaps") == "Ann Lee gets a good look."
  follow(tab, "Elders")
  expect text_of(tab, ".no-swaps") == "Everyone from Elders who's in a photo gets a good look."
}

type Someone = Int where 0 <= it < 4
type Shots = List<List<Someone>> where 2 <= it.size <= 5

// What the lists beside the swaps say of a person.
fn standing_of(tab: BrowserTab, person: Int) -> Text {
  rolls: List<Text> = ["left_out", "unphotographed", "glimpsed"]
  rolls.first_where(roll => text_of(tab, ".roll.{roll}").contains("Person {person}")) else "seen"
}

test "what Swaps says agrees with its lists, whoever is followed" (
  shots: Shots,
  followed: Someone?,
) {
  set_time_limit(2m)
  tab = open_album(album_of(4, shots.map(shot => shot.map(person => Int(person))), [2]))
  if followed is some(person) { follow(tab, "Person {person}") }

  before = List.filled_by(4, person => standing_of(tab, person))
  if tab.is_visible("Swap until none would help") { tab.click("Swap until none would help") }
  after = List.filled_by(4, person => standing_of(tab, person))
  for person in 0..4 {
    expect text_of(tab, ".toast").contains("Person {person}")
      == (before[person] == "seen" and after[person] != "seen")
  }

  verdict = text_of(tab, ".no-swaps")
  if verdict.starts_with("Everyone who's in a photo") { expect not after.has("left_out") }
  if verdict.starts_with("Everyone who's in a photo gets") { expect not after.has("glimpsed") }
}
