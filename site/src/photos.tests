// The table under Photos, and a photo's form.
import test_tabs { css, role }
import ./page_helpers { captions, column, lengths, open_album, open_small, text_of }
import ./rules/helpers { album_of }

with test_tabs

test "the table has every photo, with its date, its people and its slide" {
  tab = open_small()
  tab.click("Photos")
  expect column(tab, 2) == ["1950", "1951", "1952", "1953", "1954"]
  expect column(tab, 3) == ["Ann", "Ann, Bob, Cy and Di", "Ann and Bob", "Eve and Cy", "Di"]
  expect column(tab, 4) == ["1", "2", "3", "Unused", "Unused"]
}

test "listing a photo of someone who was in none gets them a swap" {
  tab = open_small()
  tab.click("Photos")
  tab.click("List a photo")
  tab.type("Caption", "Flo's first steps")
  tab.type("Date", "1951-06")
  tab.type("Who's in it", "flo")
  tab.click(role(:option, "Flo Lee York"))
  tab.click("Save")
  expect column(tab, 2)[2] == "June 1951" and column(tab, 3)[2] == "Flo"

  tab.click("Swaps")
  expect tab.texts(css(".roll.unphotographed li")).is_empty()
  expect text_of(tab, ".roll.left_out li") == "York: Eve, Flo"
  expect tab.is_visible("Brings in Flo")
}

test "a form with a mistake says so, and one that's canceled changes nothing" {
  tab = open_small()
  tab.click("Edit this photo")
  tab.type("Caption", " ")
  tab.click("Save")
  expect tab.is_visible("Give the photo a caption.")
  tab.type("Caption", "Picnic")
  tab.type("Date", "1950-02-30")
  tab.click("Save")
  expect text_of(tab, "form .alert").starts_with("Write the date as 1962")
  tab.press("escape")
  expect captions(tab)[0] == "Photo 0" and tab.is_disabled("Undo")
  tab.click("Edit this photo")
  expect tab.value("Caption") == "Photo 0" and tab.value("Date") == "1950"
}

test "editing a photo keeps its pin" {
  tab = open_small()
  tab.click("Pin")
  tab.click("Edit this photo")
  tab.type("Caption", "Picnic")
  tab.click("Save")
  expect captions(tab)[0] == "Picnic" and tab.count(css(".slide .pin")) == 1
}

test "a pinned photo can't be deleted until it's unpinned, and its form says so" {
  advice = "This photo is pinned. To delete it, unpin it first."
  tab = open_small()
  for step in ["Pin", "Edit this photo"] { tab.click(step) }
  expect tab.is_disabled("Delete photo") and tab.is_visible(advice)

  for step in ["Cancel", "Pinned", "Edit this photo"] { tab.click(step) }
  expect not tab.is_visible(advice)
  tab.click("Delete photo")
  expect captions(tab) == ["Photo 1", "Photo 2"]
}

test "adding and deleting photos never changes the length of the show" {
  tab = open_small()
  tab.click("Photos")
  tab.click("Add Photo 4 to the show")
  expect lengths(tab) == [4, 2, 3, 3] and text_of(tab, ".screen strong") == "Photo 4"
  tab.click("Edit Photo 1")
  tab.click("Delete photo")
  expect captions(tab) == ["Photo 0", "Photo 2", "Photo 4"] and lengths(tab) == [6, 3, 3]
}

test "deleting someone's only slide says who has lost their place" {
  tab = open_small()
  tab.click("Photos")
  tab.click("Edit Photo 1")
  tab.click("Delete photo")
  expect tab.is_visible("That was the only slide with Cy and Di.")
}

test "a show with no beat to spare says so" {
  tab = open_album(album_of(0, [[], [], []], [1, 1]))
  tab.click("Photos")
  tab.click("Add Photo 2 to the show")
  expect tab.has_text(css(".toast"), "Every slide is down to one beat.") and lengths(tab) == [1, 1]
}
