// The album can change under a form, a drag or a whole tab.
import json
import test_tabs { css, open_tab, role, wait }
import ./pages { lengths, open_small, small_album, text_of }

with test_tabs

test "a form that was left open doesn't undo what another tab has done to its photo" {
  (first, second) = (open_small(), open_tab("/"))
  first.click("Edit this photo")
  second.click("Edit this photo")
  second.type("Who's in it", "flo")
  second.click(role(:option, "Flo Lee York"))
  second.click("Save")
  wait(1s)
  first.type("Caption", "Picnic")
  first.press("enter")
  expect text_of(first, ".names") == "Ann and Flo"
}

test "a tab that slept through another's work doesn't save over it" {
  tab = open_small()
  var newer = small_album()
  newer.title = "Lee Day"
  tab.store(:unsent, "album", json.encode(newer), is_heard: false)
  tab.click("Even out")
  expect tab.value("Title of the show") == "Lee Day" and lengths(tab) == [4, 4, 4]
}
