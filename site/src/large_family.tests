// A family association of the real size: 400 relatives, 500 photos and 100 slides.
import random
import test_tabs { css, wait }
import ./page_helpers { captions, follow, lengths, open_album, text_of }
import ./rules/album { Album }
import ./rules/family { Household, Person }
import ./rules/helpers { music_of }
import ./rules/photo { Photo, Taken }

with test_tabs

// Each household has four people. Each photo has three from one household, and one from anywhere.
fn large_album(households: Int = 100) -> Album {
  var made = Album("The Association", music_of(400)), dice = random.new(1)
  for id in 0..households {
    parent = if id == 0 { none } else { some((id - 1) / 5) }
    made.put_household(id, Household { name: "House {id}", parent })
  }

  for id in 0..households * 4 {
    made.put_person(id, Person { name: "No.{id}", household: id / 4 })
  }

  for id in 0..500 {
    first = dice.below(100) * 4 + dice.below(2)
    people = Set.of([first, first + 1, first + 2, dice.below(400)])
    made.put_photo(id, Photo {
      caption: "Photo {id}",
      taken: Taken.read("{1950 + id / 7}"),
      people,
    })

    if id < 100 {
      made.put_in_show(id) catch _ { panic("there's a beat for each slide") }
    }
  }

  made.even_out()
  made
}

test "hundreds of relatives can be played through, trimmed and swapped in" {
  set_time_limit(4m)
  tab = open_album(large_album())
  tab.resize(1440, 900)
  tab.type("Playhead", "380")
  tab.click("Play")
  wait(3s)
  tab.click("Pause")
  tab.press_in("Cut after Photo 1", "right")
  expect lengths(tab)[..4] == [4, 5, 3, 4]
  before = text_of(tab, ".roll.left_out .count").to_int() else 0
  tab.click("Swap until none would help")
  after = text_of(tab, ".roll.left_out .count").to_int() else 400
  expect after < before / 2 and lengths(tab).sum() == 400
  tab.click("Add slides for those left out")
  expect text_of(tab, ".roll.left_out .count") == "0" and lengths(tab).sum() == 400
}

test "none of hundreds of photos that are set aside comes back, by swaps or by added slides" {
  set_time_limit(4m)
  var album = large_album()
  for id in 100..500 by 2 { album.set_aside(id) }
  tab = open_album(album)
  for _ in 0..10 { tab.click("Set this photo aside") }
  for step in ["Swap until none would help", "Add slides for those left out"] { tab.click(step) }
  shown = captions(tab).filter_map(caption => caption.cut(' ').1?.to_int())
  expect shown.size > 90 and shown.all(id => 10 <= id < 100 or (id >= 100 and id % 2 == 1))
  expect text_of(tab, ".roll.left_out .count") == "0" and lengths(tab).sum() == 400
}

test "a household that's found in a large chart is brought close enough to read" {
  set_time_limit(4m)
  tab = open_album(large_album())
  follow(tab, "House 77")
  wait(1s)
  (frame, house) =
    (tab.bounding_box(css(".frame")), tab.bounding_box(css(".house:not(.unfollowed)")))
  expect house.width > 80.0
  expect frame.x < house.x < frame.x + frame.width - house.width
  expect frame.y < house.y < frame.y + frame.height - house.height
}

test "the enlarged chart fills the window, lights up as the show plays, and has a way back" {
  set_time_limit(4m)
  tab = open_album(large_album(households: 95))
  tab.resize(1440, 900)
  tab.set_frame_rate(4)
  small = tab.bounding_boxes(css(".house"))[0]
  tab.click("Play")
  tab.click("Enlarge the chart")
  wait(1s)
  chart = tab.bounding_box(css(".chart"))
  expect (chart.x, chart.y, chart.width, chart.height) == (0.0, 0.0, 1440.0, 900.0)
  houses = tab.bounding_boxes(css(".house"))
  expect houses.size == 95 and houses[0].width > 1.8 * small.width
  expect houses.all(it => 0.0 < it.x < 1440.0 - it.width and 0.0 < it.y < 900.0 - it.height)

  lit = tab.count(css(".house.lit"))
  wait(8s)
  expect tab.count(css(".house.lit")) > lit
  tab.press("k")
  tab.click("Play the show")

  if each(false, true) { tab.press("escape") } else { tab.click("Back to editing") }
  wait(1s)
  expect tab.bounding_box(css(".chart")).height < 450.0
  expect tab.is_focused("Enlarge the chart") and tab.is_visible("Pause")
}
