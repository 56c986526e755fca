// Photos that are set aside, as the organizer meets them on the page.
import test_tabs { css }
import ./pages { column, open_album, save_elsewhere, saved_album, text_of }
import ./rules/album { Album }
import ./rules/family { Person }
import ./rules/helpers { album_of }
import ./rules/photo { Photo }

with test_tabs

const ann = 0
const bob = 1
const cy = 2
const di = 3

// The first few photos are the slides, with these lengths in beats of a second.
fn show_of(photos: [(Text, List<Int>)], beats: [Int]) -> Album {
  var made = album_of(5, photos.map(photo => photo.1), beats)
  for id, name in ["Ann", "Bob", "Cy", "Di", "Eve"] {
    made.put_person(id, Person { name, household: id / 2 })
  }

  for id, (caption, people) in photos {
    made.put_photo(id, Photo { caption, people: Set.of(people) })
  }

  made
}

// Di is only in the Garden, which is set aside.
fn without_garden() -> Album {
  var made = show_of([("Porch", [ann, bob]), ("Barn", [cy]), ("Garden", [di])], [8, 4])
  made.set_aside(2)
  made
}

test "someone whose photos are all set aside is listed apart, and no slide is offered for them" {
  tab = open_album(without_garden())
  expect text_of(tab, ".roll.set_aside li") == "House 1: Di"
  expect text_of(tab, ".roll.unphotographed li") == "House 2: Eve"
  expect text_of(tab, ".roll.left_out .count") == "0"
  expect text_of(tab, ".no-swaps")
    == "Everyone who's in a photo that isn't set aside gets a good look."
  expect tab.attribute(css(".window.set_aside"), "aria-label") == "Di: only in photos set aside"
  expect text_of(tab, ".legend li:last-child") == "In no photo, or only those set aside"

  for (followed, verdict) in [
    ("Di", "Every photo of them is set aside. You can bring one back under Photos."),
    ("House 1", "Everyone from House 1 who's in a photo that isn't set aside gets a good look."),
    ("House 0", "Everyone from House 0 who's in a photo gets a good look."),
  ] {
    tab.type("Find a household or a relative", followed)
    tab.press("enter")
    expect text_of(tab, ".no-swaps") == verdict
  }

  tab.click("Screen time")
  expect column(tab, 3) == ["Only in photos set aside", "In no photo", "Seen", "Seen", "Seen"]
}

test "with every photo set aside, Swaps says so" {
  var album = without_garden()
  for photo in 0..2 { album.set_aside(photo) }
  expect text_of(open_album(album), ".no-swaps")
    == "Every photo with people in it is set aside. You can bring one back under Photos."
}

test "a sleeping tab's Add slides passes over what another has set aside, and doesn't blame the music" {
  var earlier = without_garden()
  earlier.bring_back(2)
  tab = open_album(earlier)
  save_elsewhere(tab, without_garden(), is_heard: false)
  tab.click("Add slides for those left out")
  expect saved_album(tab) == without_garden()
  expect tab.is_visible("No photo is left that would bring anyone in.")
}

test "Add slides still says when the music has no beat to spare" {
  tab = open_album(show_of([("Porch", [ann]), ("Garden", [di])], [1]))
  tab.click("Add slides for those left out")
  expect tab.has_text(css(".toast"), "Every slide is down to one beat.")
}
