// Following a relative or a household, and pointing at a suggestion.
import test_tabs { css, role }
import ./page_helpers { follow, open_album, open_small, small_album, text_of }
import ./rules/family { Person }
import ./rules/helpers { album_among }

with test_tabs

test "following a household picks out its slides, its windows and its swaps" {
  tab = open_small()
  follow(tab, "york")
  expect text_of(tab, ".followed") == "York: not on any slide"
  expect tab.texts(css(".window:not(.unfollowed) text")) == ["Eve", "Flo"]
  expect tab.count(css(".suggestion")) == 1

  tab.click("Swap in Photo 3")
  expect text_of(tab, ".followed") == "York: slide 1"
  expect tab.texts(css(".slide:not(.unfollowed) .caption")) == ["Photo 3"]
  tab.click("Show everyone")
  expect tab.count(css(".unfollowed")) == 0
}

test "a click on a window or a roof follows it, and a second lets go" {
  tab = open_small()
  tab.click(role(:img, "Bob Lee: 3.5 s in all"))
  expect text_of(tab, ".followed") == "Bob Lee: slides 2 and 3"
  tab.click(role(:img, "Flo Lee: in no photo"))
  expect text_of(tab, ".no-swaps") == "They're in none of the photos, so no swap can bring them in."
  tab.click(css(".sign", text: "Leeds"))
  expect text_of(tab, ".followed") == "Leeds: slide 2"
  tab.click(css(".sign", text: "Leeds"))
  expect tab.count(css(".followed")) == 0
}

test "someone who's removed is no longer followed" {
  tab = open_small()
  tab.click(role(:img, "Eve Lee: left out"))
  tab.click("Family")
  tab.click("Edit Eve Lee")
  tab.click("Remove from the family")
  expect tab.count(css(".followed")) == 0 and tab.count(css(".unfollowed")) == 0
}

test "a newcomer isn't followed in place of someone who was removed" {
  tab = open_small()
  follow(tab, "Flo")
  for step in ["Family", "Edit Flo Lee", "Remove from the family", "Edit York"] { tab.click(step) }
  tab.type(css("form textarea"), "Gus")
  tab.click("Save")
  expect tab.count(css(".followed")) == 0
}

test "pointing at a suggestion shows the slide that would go and the people who would gain" {
  tab = open_small()
  tab.hover("Swap in Photo 3")
  expect text_of(tab, ".slide.leaving .caption") == "Photo 0"
  expect tab.texts(css(".helped text")) == ["Cy", "Eve"]
  tab.hover("Play")
  expect tab.count(css(".helped")) == 0
}

test "the focus on a suggestion shows what pointing at it does" {
  tab = open_small()
  tab.focus("Swap in Photo 3")
  expect text_of(tab, ".slide.leaving .caption") == "Photo 0"
  expect tab.texts(css(".helped text")) == ["Cy", "Eve"]
  tab.focus("Play")
  expect tab.count(css(".helped")) == 0
}

test "someone whose name is part of many others can be found" {
  var album = small_album()
  for id in 10..22 {
    album.put_person(id, Person { name: "Joanna {id}", household: 0 })
  }

  album.put_person(22, Person { name: "Jo", household: 1 })
  tab = open_album(album)
  tab.type("Find a household or a relative", "Jo")
  expect tab.is_visible(role(:option, "Jo Leeds"))
}

type Many = Int where 0 <= it <= 30

test "the keys reach a relative, however many namesakes come first" (namesakes: Many) {
  set_time_limit(2m)
  tab = open_album(album_among(List.filled(namesakes + 1, Text("Jo")), [[namesakes]], [4]))
  tab.type("Find a household or a relative", "Jo")
  for _ in 0..namesakes { tab.press("down") }
  tab.press("enter")
  expect text_of(tab, ".followed") == "Jo: slide 1"
}
