// Dragging cuts and cards, sorting, evening out and taking a slide out.
import test_tabs { BrowserTab, css, open_tab, wait }
import ./page_helpers {
  captions, change_tempo, lengths, open_album, open_small, save_elsewhere, text_of,
}
import ./rules/helpers { album_among, album_of, dance_album, first_names }

with test_tabs

// Presses on the first cut of the small album, and holds it on this line of the grid.
fn drag_first_cut(tab: BrowserTab, to: F64) {
  track = tab.bounding_box(css(".strip"))
  tab.hover("Cut after {captions(tab)[0]}")
  tab.pointer_down()
  tab.point_at(css(".strip"), to * track.width / 12.0, 40.0)
}

test "a dragged cut snaps to the nearest beat, and is one step to undo" {
  tab = open_small()
  drag_first_cut(tab, to: 3.3)
  expect lengths(tab) == [3, 3, 6]
  tab.point_at(css(".strip"), 1.0, 40.0)
  tab.pointer_up()
  expect lengths(tab) == [1, 5, 6]
  tab.click("Undo")
  expect lengths(tab) == [4, 2, 6] and tab.is_disabled("Undo")
  tab.click("Redo")
  tab.reload()
  expect lengths(tab) == [1, 5, 6]
}

test "Escape calls off a drag, which leaves nothing to undo" {
  tab = open_small()
  drag_first_cut(tab, to: 9.0)
  expect lengths(tab) == [5, 1, 6]
  tab.press("escape")
  tab.pointer_up()
  expect lengths(tab) == [4, 2, 6] and tab.is_disabled("Undo")
}

test "a cut that's undone away in the middle of a drag isn't left held" {
  tab = open_small()
  tab.click("Swap in Photo 3")
  drag_first_cut(tab, to: 2.0)
  tab.press("ctrl+z")
  tab.pointer_up()
  tab.click("Redo")
  expect lengths(tab) == [4, 2, 6]
}

test "whatever is undone in the middle of a drag, the timeline shows what's saved" {
  set_time_limit(2m)
  tab = open_small()
  tab.click(each("Pin", "Even out", "Take this slide out", "Swap in Photo 3"))
  drag_first_cut(tab, to: 2.0)
  tab.press("ctrl+z")
  tab.pointer_up()
  if tab.is_enabled("Redo") { tab.click("Redo") }
  shown = lengths(tab)
  tab.reload()
  expect lengths(tab) == shown
}

test "the cards and the cuts are drawn on the grid, and fill it" {
  tab = open_small()
  track = tab.bounding_box(css(".track"))
  lines = tab.bounding_boxes(css(".slide"))
    .map(card => (card.x + card.width - track.x) / track.width * 12.0)
  cuts = tab.bounding_boxes(css(".cut"))
    .map(cut => (cut.x + cut.width / 2.0 - track.x) / track.width * 12.0)
  expect lines.map(line => line.to_fixed(2)) == ["4.00", "6.00", "12.00"]
  expect cuts.map(line => line.to_fixed(2)) == ["4.00", "6.00"]
}

test "a long slide's card shows its whole picture, wherever the timeline is scrolled to" {
  tab = open_album(album_of(3, [[0, 1, 2]], [500]))
  tab.resize(1440, 900)
  for beat in ["0", "300"] {
    tab.type("Playhead", beat)
    wait(1s)
    (frame, picture) = (tab.bounding_box(css("#track")), tab.bounding_box(css(".slide .picture")))
    expect (picture.width / picture.height).to_fixed(1) == "1.6"
    expect frame.x <= picture.x < frame.x + frame.width - picture.width
    dolls = tab.bounding_boxes(css(".slide .doll"))
    expect dolls.size == 3
    for doll in dolls {
      expect picture.x < doll.x < picture.x + picture.width - doll.width
      expect picture.y < doll.y < picture.y + picture.height - doll.height
    }
  }
}

test "an arrow key moves a cut by one beat" {
  tab = open_small()
  tab.press_in("Cut after Photo 1", "right")
  tab.press("right")
  expect lengths(tab) == [4, 4, 4]
}

test "slides can be reordered, sorted by date and evened out" {
  tab = open_small()
  tab.drag(css(".caption", text: "Photo 1"), css(".caption", text: "Photo 0"))
  wait(1s)
  expect captions(tab) == ["Photo 1", "Photo 0", "Photo 2"] and lengths(tab) == [2, 4, 6]
  tab.click("Sort by date")
  expect captions(tab) == ["Photo 0", "Photo 1", "Photo 2"] and lengths(tab) == [4, 2, 6]
  tab.click("Even out")
  expect lengths(tab) == [4, 4, 4]
}

const only_a_glimpse = "That leaves only a glimpse of Cy, Di and Eve."

fn drag_card(tab: BrowserTab, caption: Str, onto: Str) {
  tab.drag(css(".caption", text: caption), css(".caption", text: onto))
  wait(1s)
}

test "a slide keeps its beats in another song, and the page says who loses a good look by that" {
  tab = open_album(dance_album())
  expect text_of(tab, ".roll.glimpsed li") == "House 1: Cy, Di | House 2: Eve"
  drag_card(tab, "Photo 2", "Photo 0")
  expect captions(tab)[0] == "Photo 2" and lengths(tab) == [4, 4, 4, 4]
  expect text_of(tab, ".facts > *") == "Slide 1 of 4 · 4.5 s | 1.5 s each for 3 people"
  expect not tab.has_text(css("body"), "That leaves")

  if each(false, true) { tab.click("Sort by date") } else { drag_card(tab, "Photo 2", "Photo 1") }
  expect captions(tab) == ["Photo 0", "Photo 1", "Photo 2", "Photo 3"]
  expect tab.is_visible(only_a_glimpse)
  tab.click("Even out")
  expect lengths(tab) == [3, 3, 4, 6]
}

test "a sleeping tab says who loses a good look from the newest album" {
  tab = open_album(dance_album())
  var newer = dance_album()
  newer.move_slide(2, 0)
  save_elsewhere(tab, newer, is_heard: false)
  tab.click("Sort by date")
  expect tab.is_visible(only_a_glimpse)
}

test "a change of songs says who loses a good look" {
  tab = open_album(dance_album(beats: [4, 3, 3, 6]))
  tab.click("Change the music")
  if each(false, true) { tab.click("Remove Polka") } else { tab.type("Beats a minute", "240") }
  tab.click("Save")
  expect tab.is_visible(only_a_glimpse)
}

test "a message names five of the eight who lose a good look, and counts the others" {
  lees = first_names[..8].map(name => "{name} Lee")
  tab = open_album(album_among(lees, [List.filled_by(8, person => person)], [8]))
  change_tempo(tab, 120)
  expect tab.is_visible(
    "That leaves only a glimpse of Ann Lee, Bob Lee, Cy Lee, Di Lee, Eve Lee and 3 others."
  )
}

test "taking out a slide says who has lost their place, and a pin prevents it" {
  tab = open_small()
  tab.type("Playhead", "4")
  tab.click("Pin")
  expect tab.is_disabled("Take this slide out") and tab.count(css(".slide .pin")) == 1
  tab.click("Pinned")
  tab.click("Take this slide out")
  expect lengths(tab) == [6, 6] and tab.is_visible("That was the only slide with Cy and Di.")
  tab.click("Take this slide out")
  tab.click("Take this slide out")
  expect captions(tab) == ["Title card"] and lengths(tab) == [12]
  expect text_of(tab, ".screen") == "Test"
}

test "two tabs edit the same show, and neither can undo the other's work" {
  first = open_small()
  second = open_tab("/")
  first.click("Even out")
  wait(1s)
  second.press_in("Cut after Photo 0", "left")
  wait(1s)
  expect lengths(first) == [3, 5, 4] and first.is_disabled("Undo")
}
