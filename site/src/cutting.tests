import test_tabs { BrowserTab, css, open_tab, wait }
import ./pages { captions, lengths, open_small, text_of }

with test_tabs

// Presses on the first cut of the small album, and drags it this many beats.
fn drag_first_cut(tab: BrowserTab, beats: F64) {
  track = tab.bounding_box(css(".strip"))
  tab.hover("Cut after Photo 0")
  tab.pointer_down()
  tab.point_at(css(".strip"), (4.0 + beats) * track.width / 12.0, 40.0)
}

test "a dragged cut snaps to the nearest beat, and is one step to undo" {
  tab = open_small()
  drag_first_cut(tab, -0.7)
  expect lengths(tab) == [3, 3, 6]
  tab.point_at(css(".strip"), 1.0, 40.0)
  tab.pointer_up()
  expect lengths(tab) == [1, 5, 6]
  tab.click("Undo")
  expect lengths(tab) == [4, 2, 6] and tab.is_disabled("Undo")
  tab.click("Redo")
  tab.reload()
  expect lengths(tab) == [1, 5, 6]
}

test "Escape calls off a drag, which leaves nothing to undo" {
  tab = open_small()
  drag_first_cut(tab, 5.0)
  expect lengths(tab) == [5, 1, 6]
  tab.press("escape")
  tab.pointer_up()
  expect lengths(tab) == [4, 2, 6] and tab.is_disabled("Undo")
}

test "the cards and the cuts are drawn on the grid, and fill it" {
  tab = open_small()
  track = tab.bounding_box(css(".track"))
  lines = tab.bounding_boxes(css(".slide"))
    .map(card => (card.x + card.width - track.x) / track.width * 12.0)
  cuts = tab.bounding_boxes(css(".cut"))
    .map(cut => (cut.x + cut.width / 2.0 - track.x) / track.width * 12.0)
  expect lines.map(line => line.to_fixed(2)) == ["4.00", "6.00", "12.00"]
  expect cuts.map(line => line.to_fixed(2)) == ["4.00", "6.00"]
}

test "an arrow key moves a cut by one beat" {
  tab = open_small()
  tab.press_in("Cut after Photo 1", "right")
  tab.press("right")
  expect lengths(tab) == [4, 4, 4]
}

test "slides can be reordered, sorted by date and evened out" {
  tab = open_small()
  tab.drag(css(".caption", text: "Photo 1"), css(".caption", text: "Photo 0"))
  wait(1s)
  expect captions(tab) == ["Photo 1", "Photo 0", "Photo 2"] and lengths(tab) == [2, 4, 6]
  tab.click("Sort by date")
  expect captions(tab) == ["Photo 0", "Photo 1", "Photo 2"] and lengths(tab) == [4, 2, 6]
  tab.click("Even out")
  expect lengths(tab) == [4, 4, 4]
}

test "taking out a slide says who has lost their place, and a pin prevents it" {
  tab = open_small()
  tab.type("Playhead", "4")
  tab.click("Pin")
  expect tab.is_disabled("Take this slide out") and tab.count(css(".slide .pin")) == 1
  tab.click("Pinned")
  tab.click("Take this slide out")
  expect lengths(tab) == [6, 6] and tab.is_visible("That was the only slide with Cy and Di.")
  tab.click("Take this slide out")
  tab.click("Take this slide out")
  expect captions(tab) == ["Title card"] and lengths(tab) == [12]
  expect text_of(tab, ".screen") == "Test"
}

test "two tabs edit the same show, and neither can undo the other's work" {
  first = open_small()
  second = open_tab("/")
  first.click("Even out")
  wait(1s)
  second.press_in("Cut after Photo 0", "left")
  wait(1s)
  expect lengths(first) == [3, 5, 4] and first.is_disabled("Undo")
}
