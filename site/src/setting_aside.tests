// Photos that are set aside, as the organizer meets them on the page.
import test_tabs { BrowserTab, becomes_true, css, wait }
import ./page_helpers {
  captions, choose_from_file, choose_in_form, column, delete_unused_files, follow, gif_of,
  import_sheet, lengths, mine, open_album, open_file, replace_by, save_elsewhere, saved_album,
  text_of,
}
import ./rules/album { Album }
import ./rules/helpers { album_among, first_names }
import ./rules/photo { Photo }

with test_tabs

const ann = 0
const bob = 1
const cy = 2
const di = 3
const eve = 4

// The first few photos are the slides, with these lengths in beats of a second.
fn show_of(photos: [(Text, List<Int>)], beats: [Int]) -> Album {
  var made = album_among(first_names[..5], photos.map(photo => photo.1), beats)
  for id, (caption, people) in photos {
    made.put_photo(id, Photo { caption, people: Set.of(people) })
  }

  made
}

fn reunion() -> Album {
  show_of(
    [
      ("Porch", [ann]),
      ("Lake", [ann, bob]),
      ("Barn", [cy]),
      ("Blurry", [ann, di]),
      ("Garden", [di]),
      ("Fair", [bob]),
    ],
    [4, 4, 4],
  )
}

fn offers(tab: BrowserTab) -> List<Text> { tab.texts(css(".suggestion small")) }

// What the table of photos says under Slide.
fn place_of(tab: BrowserTab, caption: Str) -> Text {
  column(tab, 4)[column(tab, 1).find(caption) else panic("it isn't listed")]
}

const blurry_offer = "“Blurry” replaces slide 1, “Porch”"
const garden_offer = "“Garden” replaces slide 1, “Porch”"

test "a photo that's set aside from its suggestion is no longer offered or swapped in" {
  tab = open_album(reunion())
  expect offers(tab) == [blurry_offer, garden_offer]
  tab.click("Set Blurry aside")
  expect captions(tab) == ["Porch", "Lake", "Barn"] and lengths(tab) == [4, 4, 4]
  expect offers(tab) == [garden_offer]
  tab.click("Swap until none would help")
  expect captions(tab) == ["Garden", "Lake", "Barn"] and lengths(tab) == [4, 4, 4]
}

test "setting the current slide aside takes it out and says who is lost, as one step" {
  tab = open_album(reunion())
  tab.type("Playhead", "4")
  tab.click("Set this photo aside")
  expect captions(tab) == ["Porch", "Barn"] and lengths(tab) == [8, 4]
  expect tab.is_visible("That was the only slide with Bob.")
  expect text_of(tab, ".roll.left_out li") == "House 0: Bob | House 1: Di"
  expect offers(tab) == [blurry_offer]
  tab.click("Undo")
  expect saved_album(tab) == reunion() and tab.is_disabled("Undo")
}

test "a photo that's set aside stays under Photos, and is unused once it's brought back" {
  tab = open_album(reunion())
  for step in ["Photos", "Set Lake aside"] { tab.click(step) }
  expect column(tab, 4) == ["1", "Set aside", "2", "Unused", "Unused", "Unused"]
  expect not tab.is_visible("Add Lake to the show")
  expect tab.is_visible("That was the only slide with Bob.")

  tab.click("Bring Lake back")
  expect place_of(tab, "Lake") == "Unused" and tab.is_visible("Add Lake to the show")
  expect captions(tab) == ["Porch", "Barn"] and lengths(tab) == [8, 4]
  expect saved_album(tab).photos == reunion().photos
  tab.click("Undo")
  expect place_of(tab, "Lake") == "Set aside"
  for step in ["Redo", "Swaps"] { tab.click(step) }
  expect offers(tab).sorted() == [blurry_offer, "“Lake” replaces slide 1, “Porch”"]
}

test "Add slides passes over a photo that's set aside" {
  tab = open_album(
    show_of(
      [("Porch", [ann]), ("Barn", [cy]), ("Party", [di, eve]), ("Garden", [di]), ("Pond", [eve])],
      [8, 4],
    )
  )
  tab.click("Add slides for those left out")
  expect captions(tab) == ["Porch", "Barn", "Party"]
  for step in ["Undo", "Photos", "Set Party aside", "Swaps", "Add slides for those left out"] {
    tab.click(step)
  }

  expect captions(tab).sorted() == ["Barn", "Garden", "Pond", "Porch"] and lengths(tab).sum() == 12
}

test "a photo stays set aside, with its picture, through an edit, a sheet, a reload and a file" {
  tab = open_album(reunion())
  tab.add_file("blurry.gif", "image/gif", gif_of(255))
  for step in ["Photos", "Edit Blurry"] { tab.click(step) }
  choose_in_form(tab, "blurry.gif")
  expect becomes_true(5s, () => tab.is_visible("Use a placeholder"))
  for step in ["Save", "Set Blurry aside", "Edit Blurry"] { tab.click(step) }
  tab.type("Caption", "Smudge")
  tab.click("Save")
  import_sheet(tab, :photos, "Caption,People\nSmudge,Ann; Di")
  expect column(tab, 1).size == 6 and place_of(tab, "Smudge") == "Set aside"

  wait(1s)
  tab.reload()
  tab.click("Photos")
  expect place_of(tab, "Smudge") == "Set aside"

  choose_from_file(tab, "Save to a file")
  replace_by(tab, "Open the example")
  expect not column(tab, 1).has("Smudge")
  open_file(tab, "Test.json", tab.downloads()[0].body)
  expect becomes_true(5s, () => column(tab, 1).size == 6)
  expect place_of(tab, "Smudge") == "Set aside"

  delete_unused_files(tab)
  expect becomes_true(5s, () => tab.is_visible("Deleted 0 files."))
  expect tab.count(css("tbody img")) == 1
}

fn without_blurry() -> Album {
  var made = reunion()
  made.set_aside(3)
  made
}

test "a sleeping tab can't put in a photo that another has set aside" {
  (list, button) = each(("Swaps", "Swap in Blurry"), ("Photos", "Add Blurry to the show"))
  tab = open_album(reunion())
  tab.click(list)
  save_elsewhere(tab, without_blurry(), is_heard: false)
  tab.click(button)
  expect saved_album(tab) == without_blurry() and not tab.is_visible(button)
  expect captions(tab) == ["Porch", "Lake", "Barn"]
}

test "an open form is saved after another tab sets its photo aside, and leaves it aside" {
  tab = open_album(reunion())
  for step in ["Photos", "Edit Blurry"] { tab.click(step) }
  save_elsewhere(tab, without_blurry(), is_heard: each(false, true))
  tab.type("Caption", "Smudge")
  tab.click("Save")
  expect place_of(tab, "Smudge") == "Set aside"
}

test "a photo that's set aside can be deleted, and Undo gives it back still set aside" {
  tab = open_album(without_blurry())
  for step in ["Photos", "Edit Blurry", "Delete photo"] { tab.click(step) }
  expect column(tab, 1) == ["Porch", "Lake", "Barn", "Garden", "Fair"]
  tab.click("Undo")
  expect place_of(tab, "Blurry") == "Set aside"
}

test "a pinned slide can't be set aside, even by a tab that hasn't heard of the pin" {
  var pinned = reunion()
  pinned.set_pinned(0, true)
  tab = open_album(reunion())
  tab.click("Photos")
  save_elsewhere(tab, pinned, is_heard: false)
  tab.click(each("Set this photo aside", "Set Porch aside"))
  expect saved_album(tab) == pinned
  expect tab.is_disabled("Set this photo aside") and tab.is_disabled("Set Porch aside")
}

test "a double click sets one photo aside, and doesn't bring it back" {
  tab = open_album(reunion())
  tab.click(each("Swaps", "Photos"))
  tab.double_click("Set Blurry aside")
  expect saved_album(tab) == without_blurry()
}

test "a double click under the current slide takes out just that one, and two clicks take two" {
  (button, set_aside) = each(("Set this photo aside", 1), ("Take this slide out", 0))
  tab = open_album(mine())
  tab.type("Playhead", "8")
  tab.double_click(button)
  expect captions(tab) == ["Porch", "Lake", "Fair"]
  expect saved_album(tab).photos_aside.size == set_aside
  tab.click("Undo")
  expect saved_album(tab) == mine()

  for _ in 0..2 { tab.click(button) }
  expect captions(tab).size == 2
  for _ in 0..2 { tab.press("enter") }
  expect captions(tab) == ["Title card"]
}

// Pin is left out, since its second click only takes back its first.
test "a double click on any button for a slide or a photo does just what one click does" {
  set_time_limit(2m)
  (list, place) = each(
    ("Swaps", ".details"),
    ("Swaps", ".suggestion:first-child .choices"),
    ("Photos", "tbody tr:nth-child(2) .actions"),
    ("Photos", "tbody tr:nth-child(4) .actions"),
  )

  tab = open_album(reunion())
  tab.click(list)
  count = tab.count(css("{place} > button"))
  expect count >= 2
  for number in 1..=count {
    button = css("{place} > button:nth-of-type({number})")
    var outcomes = List<Album>()
    for is_double in [false, true] {
      save_elsewhere(tab, reunion(), is_heard: true)
      tab.type("Playhead", "4")
      if tab.attribute(button, "aria-pressed") is not none { continue }
      if is_double { tab.double_click(button) } else { tab.click(button) }
      wait(1s)
      outcomes.push(saved_album(tab))
      if tab.is_visible("Cancel") { tab.click("Cancel") }
    }

    expect outcomes.first() == outcomes.last()
  }
}

// Di is only in the Garden, which is set aside.
fn without_garden() -> Album {
  var made = show_of([("Porch", [ann, bob]), ("Barn", [cy]), ("Garden", [di])], [8, 4])
  made.set_aside(2)
  made
}

test "someone whose photos are all set aside is listed apart, and no slide is offered for them" {
  tab = open_album(without_garden())
  expect text_of(tab, ".roll.set_aside li") == "House 1: Di"
  expect text_of(tab, ".roll.unphotographed li") == "House 2: Eve"
  expect text_of(tab, ".roll.left_out .count") == "0"
  expect text_of(tab, ".no-swaps")
    == "Everyone who's in a photo that isn't set aside gets a good look."
  expect tab.attribute(css(".window.set_aside"), "aria-label") == "Di: only in photos set aside"
  expect text_of(tab, ".legend li:last-child") == "In no photo, or only those set aside"

  for (followed, verdict) in [
    ("Di", "Every photo of them is set aside. You can bring one back under Photos."),
    ("House 1", "Everyone from House 1 who's in a photo that isn't set aside gets a good look."),
    ("House 0", "Everyone from House 0 who's in a photo gets a good look."),
  ] {
    follow(tab, followed)
    expect text_of(tab, ".no-swaps") == verdict
  }

  tab.click("Screen time")
  expect column(tab, 3) == ["Only in photos set aside", "In no photo", "Seen", "Seen", "Seen"]
}

test "with every photo set aside, Swaps says so" {
  var album = without_garden()
  for photo in 0..2 { album.set_aside(photo) }
  expect text_of(open_album(album), ".no-swaps")
    == "Every photo with people in it is set aside. You can bring one back under Photos."
}

test "a sleeping tab's Add slides passes over what another has set aside, and doesn't blame the music" {
  var earlier = without_garden()
  earlier.bring_back(2)
  tab = open_album(earlier)
  save_elsewhere(tab, without_garden(), is_heard: false)
  tab.click("Add slides for those left out")
  expect saved_album(tab) == without_garden()
  expect tab.is_visible("No photo is left that would bring anyone in.")
}

test "Add slides still says when the music has no beat to spare" {
  tab = open_album(show_of([("Porch", [ann]), ("Garden", [di])], [1]))
  tab.click("Add slides for those left out")
  expect tab.has_text(css(".toast"), "Every slide is down to one beat.")
}
