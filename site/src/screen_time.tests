// The chart's lights, and the table under Screen time.
import test_tabs { BrowserTab, css, role, wait }
import ./page_helpers { change_tempo, column, open_album, open_small, text_of, with_lead_in }
import ./rules/album { Album }
import ./rules/helpers { album_of }
import ./rules/music { Music, Song, beat_length_at }

with test_tabs

fn names(tab: BrowserTab, kind: Str) -> List<Text> { tab.texts(css(".window.{kind} text")) }

test "windows light up as the playhead passes, and go dark when it goes back" {
  tab = open_small()
  expect names(tab, "full") == ["Ann"] and tab.texts(css(".house.lit .sign")) == ["Elders"]
  expect text_of(tab, ".progress") == "1 of 6 relatives and 1 of 3 households so far"

  tab.click("Play")
  wait(4100ms)
  expect names(tab, "on-screen") == ["Ann", "Bob", "Cy", "Di"] and names(tab, "full") == ["Ann"]
  expect text_of(tab, ".progress") == "4 of 6 relatives and 2 of 3 households so far"
  wait(9s)
  expect names(tab, "on-screen") == ["Ann", "Bob"] and names(tab, "full") == ["Ann", "Bob"]
  expect tab.texts(css(".house.lit .sign")) == ["Elders", "Leeds"]

  // The path is lit from the Elders' door to the roof of Leeds, which is the left of two houses.
  expect tab.attribute(css(".path.lit:last-of-type"), "points") == "93,69 93,82 44,82 44,95"

  tab.click("Go to the start")
  expect names(tab, "full") == ["Ann"] and tab.texts(css(".house.lit .sign")) == ["Elders"]
}

test "a crowded picture lights a window only part of the way" {
  tab = open_small()
  light = css(`[aria-label^="Cy Lee"] .light`)
  for (beat, height) in [("3", "0"), ("4", "0.25"), ("12", "0.5")] {
    tab.type("Playhead", beat)
    expect tab.attribute(light, "style") == "scale: 1 {height};"
  }
}

test "a lead-in counts toward the light of those on the first slide" {
  var album = with_lead_in()
  album.good_look = 5_000_000
  tab = open_album(album)
  light = css(`[aria-label^="Ann Lee"] .light`)

  // That's 1.3125 seconds and one beat, then three more beats, and then a quarter of the next.
  // A style keeps six digits.
  for (beat, height) in [("0", "0.39223"), ("3", "0.781419"), ("4", "0.813852")] {
    tab.type("Playhead", beat)
    expect tab.attribute(light, "style") == "scale: 1 {height};"
  }
}

test "each window says how its owner fares over the whole show" {
  tab = open_small()
  expect names(tab, "left_out") == ["Eve"] and names(tab, "unphotographed") == ["Flo"]
  for label in [
    "Ann Lee: 7.5 s in all",
    "Bob Lee: 3.5 s in all",
    "Di Lee: only glimpsed, 0.5 s in all",
  ] {
    expect tab.is_visible(role(:img, label))
  }

  tab.press_in("Cut after Photo 1", "right")
  tab.press("right")
  expect tab.is_visible(role(:img, "Di Lee: 1.0 s in all"))
}

test "the table gives everyone's time, with the least first" {
  tab = open_small()
  tab.click("Screen time")
  expect column(tab, 1) == ["Eve Lee", "Flo Lee", "Cy Lee", "Di Lee", "Bob Lee", "Ann Lee"]
  expect column(tab, 2) == ["York", "York", "Leeds", "Leeds", "Elders", "Elders"]
  expect column(tab, 3)
    == ["Left out", "In no photo", "Only glimpsed", "Only glimpsed", "Seen", "Seen"]
  expect column(tab, 4) == ["", "", "2", "2", "2, 3", "1, 2, 3"]
  expect column(tab, 5) == ["0.0 s", "0.0 s", "0.5 s", "0.5 s", "3.5 s", "7.5 s"]
  expect tab.attribute(css("tr:nth-child(5) .bar i"), "style") == "width: 46%;"

  tab.type("A good look is at least", "5.0 s")
  expect column(tab, 3)[4..] == ["Only glimpsed", "Seen"]
}

// The album, with as many beats as it has, at this tempo.
fn at_tempo(take album: Album, tempo: Int) -> BrowserTab {
  beat = beat_length_at(F64(tempo)) else panic("that isn't a tempo")
  album.correct_songs(Music(Song.of(album.reel.beats * beat, beat) else panic("it's too long")))
  tab = open_album(album)
  tab.click("Screen time")
  tab
}

test "exactly a good look is seen, though the beats and the shares have to be rounded" {
  six: List<Int> = [0, 1, 2, 3, 4, 5]
  (album, tempo, facts) = each(
    (
      album_of(6, [six, six, six], [4, 4, 4]),
      120,
      "Slide 1 of 3 · 2.0 s | 0.3 s each for 6 people",
    ),
    (album_of(3, [[0, 1, 2], []], [7, 1]), 140, "Slide 1 of 2 · 3.0 s | 1.0 s each for 3 people"),
  )

  tab = at_tempo(album, tempo)
  expect Set.of(column(tab, 3)).keys() == ["Seen"] and Set.of(column(tab, 5)).keys() == ["1.0 s"]
  expect text_of(tab, ".facts > *") == facts
  tab.click("Go to the end")
  expect names(tab, "full").size == album.family.people.size
}

test "four people may share a slide of exactly four seconds, and not one that's any shorter" {
  tab = at_tempo(album_of(4, [[0], [0, 1, 2, 3]], [12]), 180)
  expect text_of(tab, ".facts span") == "Slide 1 of 1 · 4.0 s"
  expect text_of(tab, ".clock") == "0:00 / 0:04"
  for step in ["Swaps", "Swap in Photo 1", "Screen time"] { tab.click(step) }
  expect column(tab, 3) == List.filled(4, Text("Seen")) and tab.count(css(".toast")) == 0

  change_tempo(tab, 181)
  expect column(tab, 3) == List.filled(4, Text("Only glimpsed"))
  expect column(tab, 5) == List.filled(4, Text("0.9 s"))
  expect tab.has_text(css(".toast"), "That leaves only a glimpse of")
}
