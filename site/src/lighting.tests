import test_tabs { BrowserTab, css, role, wait }
import ./pages { column, open_album, open_small, text_of, with_lead_in }

with test_tabs

fn names(tab: BrowserTab, kind: Str) -> List<Text> { tab.texts(css(".window.{kind} text")) }

test "windows light up as the playhead passes, and go dark when it goes back" {
  tab = open_small()
  expect names(tab, "full") == ["Ann"] and tab.texts(css(".house.lit .sign")) == ["Elders"]
  expect text_of(tab, ".progress") == "1 of 6 relatives and 1 of 3 households so far"

  tab.click("Play")
  wait(4100ms)
  expect names(tab, "on-screen") == ["Ann", "Bob", "Cy", "Di"] and names(tab, "full") == ["Ann"]
  expect text_of(tab, ".progress") == "4 of 6 relatives and 2 of 3 households so far"
  wait(9s)
  expect names(tab, "on-screen") == ["Ann", "Bob"] and names(tab, "full") == ["Ann", "Bob"]
  expect tab.texts(css(".house.lit .sign")) == ["Elders", "Leeds"]

  // The path is lit from the Elders' door to the roof of Leeds, which is the left of two houses.
  expect tab.attribute(css(".path.lit:last-of-type"), "points") == "93,69 93,82 44,82 44,95"

  tab.click("Go to the start")
  expect names(tab, "full") == ["Ann"] and tab.texts(css(".house.lit .sign")) == ["Elders"]
}

test "a crowded picture lights a window only part of the way" {
  tab = open_small()
  light = css(`[aria-label^="Cy Lee"] .light`)
  for (beat, height) in [("3", "0"), ("4", "0.25"), ("12", "0.5")] {
    tab.type("Playhead", beat)
    expect tab.attribute(light, "style") == "scale: 1 {height};"
  }
}

test "a lead-in counts toward the light of those on the first slide" {
  var album = with_lead_in()
  album.good_look = 5_000_000
  tab = open_album(album)
  light = css(`[aria-label^="Ann Lee"] .light`)

  // That's 1.3125 seconds and one beat, then three more beats, and then a quarter of the next.
  // A style keeps six digits.
  for (beat, height) in [("0", "0.39223"), ("3", "0.781419"), ("4", "0.813852")] {
    tab.type("Playhead", beat)
    expect tab.attribute(light, "style") == "scale: 1 {height};"
  }
}

test "each window says how its owner fares over the whole show" {
  tab = open_small()
  expect names(tab, "left_out") == ["Eve"] and names(tab, "unphotographed") == ["Flo"]
  for label in [
    "Ann Lee: 7.5 s in all",
    "Bob Lee: 3.5 s in all",
    "Di Lee: only glimpsed, 0.5 s in all",
  ] {
    expect tab.is_visible(role(:img, label))
  }

  tab.press_in("Cut after Photo 1", "right")
  tab.press("right")
  expect tab.is_visible(role(:img, "Di Lee: 1.0 s in all"))
}

test "the table gives everyone's time, with the least first" {
  tab = open_small()
  tab.click("Screen time")
  expect column(tab, 1) == ["Eve Lee", "Flo Lee", "Cy Lee", "Di Lee", "Bob Lee", "Ann Lee"]
  expect column(tab, 2) == ["York", "York", "Leeds", "Leeds", "Elders", "Elders"]
  expect column(tab, 3)
    == ["Left out", "In no photo", "Only glimpsed", "Only glimpsed", "Seen", "Seen"]
  expect column(tab, 4) == ["", "", "2", "2", "2, 3", "1, 2, 3"]
  expect column(tab, 5) == ["0.0 s", "0.0 s", "0.5 s", "0.5 s", "3.5 s", "7.5 s"]
  expect tab.attribute(css("tr:nth-child(5) .bar i"), "style") == "width: 46%;"

  tab.type("A good look is at least", "5.0 s")
  expect column(tab, 3)[4..] == ["Only glimpsed", "Seen"]
}
