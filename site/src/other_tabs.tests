// The album can change under a form or a whole tab.
import test_tabs { BrowserTab, css, open_tab, role, wait }
import ./page_helpers {
  captions, lengths, mine, open_album, open_small, paste_sheet, save_elsewhere, saved_album,
  small_album, text_of,
}
import ./rules/album { Album }
import ./rules/family { Household, Person, unused_id }
import ./rules/photo { Photo }

with test_tabs

test "a form that was left open doesn't undo what another tab has done to its photo" {
  (first, second) = (open_small(), open_tab("/"))
  first.click("Edit this photo")
  second.click("Edit this photo")
  second.type("Who's in it", "flo")
  second.click(role(:option, "Flo Lee York"))
  second.click("Save")
  wait(1s)
  first.type("Caption", "Picnic")
  first.press("enter")
  expect text_of(first, ".names") == "Ann and Flo"
}

test "a tab that slept through another's work doesn't save over it" {
  tab = open_small()
  var newer = small_album()
  newer.title = "Lee Day"
  save_elsewhere(tab, newer, is_heard: false)
  tab.click("Even out")
  expect tab.value("Title of the show") == "Lee Day" and lengths(tab) == [4, 4, 4]
}

test "every way of saving starts from the newest album" {
  tab = open_small()
  for step in ["Pin", "Swap in Photo 3", "Undo"] { tab.click(step) }
  var newer = small_album()
  newer.title = "Lee Day"
  save_elsewhere(tab, newer, is_heard: false)
  tab.click(each("Even out", "Undo", "Redo"))
  tab.reload()
  expect tab.value("Title of the show") == "Lee Day"
}

test "edits that couldn't be saved aren't taken for an older album" {
  tab = open_small()
  tab.set_storage_full(true)
  for step in ["Even out", "Pin"] { tab.click(step) }
  expect lengths(tab) == [4, 4, 4] and tab.is_visible("Pinned")
  tab.click("Undo")
  expect lengths(tab) == [4, 4, 4] and tab.is_visible("Pin")
}

test "the music's form is held back once another tab has changed the music" {
  (first, second) = (open_small(), open_tab("/"))
  for tab in [first, second] { tab.click("Change the music") }
  second.type("Beats a minute", "80")
  second.click("Save")
  wait(1s)
  expect first.is_disabled("Save")
}

fn is_held_back(tab: BrowserTab) -> Bool {
  text_of(tab, "dialog form .alert").starts_with("This has been changed in another tab")
}

// The small album, whose first photo is Picnic, of these people.
fn with_picnic(people: [Int]) -> Album {
  var album = small_album()
  album.put_photo(0, Photo { caption: "Picnic", people: Set.of(people) })
  album
}

// Opens the form for a Picnic of Ann, sleeps through the newer album, and saves the caption Lake.
fn rename_picnic_after(newer: Album) -> BrowserTab {
  tab = open_album(with_picnic([0]))
  tab.click("Edit this photo")
  save_elsewhere(tab, newer, is_heard: false)
  tab.type("Caption", "Lake")
  tab.click("Save")
  tab
}

test "a sleeping tab's form doesn't drop someone from a photo, or bring back a deleted one" {
  var newer = with_picnic([0, 2])
  if each(false, true) { newer.delete_photo(0) }
  tab = rename_picnic_after(newer)
  expect saved_album(tab) == newer
  expect is_held_back(tab) and tab.value("Caption") == "Lake"
}

test "a sleeping tab's form is saved beside a new title, and keeps a new pin" {
  var newer = with_picnic([0])
  newer.title = "Lee Day"
  newer.set_pinned(0, true)
  saved = saved_album(rename_picnic_after(newer))
  expect saved.caption_of(0) == "Lake" and saved.title == "Lee Day" and saved.is_pinned(0)
}

test "a sleeping tab's form doesn't erase a year of birth" {
  tab = open_small()
  for step in ["Family", "Edit Ann Lee"] { tab.click(step) }
  var newer = small_album()
  newer.put_person(0, Person { name: "Ann Lee", household: 0, born: 1950 })
  save_elsewhere(tab, newer, is_heard: false)
  tab.type("Name", "Anne Lee")
  tab.click("Save")
  expect saved_album(tab) == newer
  expect is_held_back(tab) and tab.value("Name") == "Anne Lee"
}

test "a household isn't removed with someone whom another tab has just added to it" {
  tab = open_small()
  for step in ["Family", "Edit York"] { tab.click(step) }
  var newer = small_album()
  newer.put_person(6, Person { name: "Gus Lee", household: 2 })
  save_elsewhere(tab, newer, is_heard: each(false, true))
  tab.click("Remove it and its people")
  expect saved_album(tab) == newer and is_held_back(tab)

  // It stays held back, even once they've gone again.
  save_elsewhere(tab, small_album(), is_heard: true)
  expect is_held_back(tab) and tab.is_disabled("Save")
}

test "a sleeping tab's new household doesn't take the place of another tab's" {
  tab = open_small()
  for step in ["Family", "Add a household"] { tab.click(step) }
  var newer = small_album()
  newer.put_household(3, Household { name: "Hull" })
  save_elsewhere(tab, newer, is_heard: false)
  tab.type("Household's name", "Bath")
  tab.click("Save")
  expect tab.texts(css(".household h2")) == ["Elders", "Leeds", "York", "Hull", "Bath"]
}

test "a sleeping tab's import reports just what it added" {
  tab = open_small()
  for step in ["Family", "Import relatives"] { tab.click(step) }
  var newer = small_album()
  newer.remove_person(3)
  save_elsewhere(tab, newer, is_heard: false)
  paste_sheet(tab, "Name,Household\nGus Lee,York")
  expect tab.is_visible("Added 1 relative.")
}

test "a sleeping tab's Pin doesn't unpin what another tab has pinned" {
  tab = open_small()
  var newer = small_album()
  newer.set_pinned(0, true)
  save_elsewhere(tab, newer, is_heard: false)
  tab.click("Pin")
  expect saved_album(tab) == newer
}

test "a photo that another tab pins isn't deleted by a form that was open, but can be edited" {
  tab = open_small()
  tab.click("Edit this photo")
  tab.type("Caption", "Picnic")
  var newer = small_album()
  newer.set_pinned(0, true)
  is_heard = each(false, true)
  save_elsewhere(tab, newer, is_heard: is_heard)
  if not is_heard { tab.click("Delete photo") }
  expect saved_album(tab) == newer
  expect tab.is_disabled("Delete photo") and tab.has_text(css("dialog form"), "unpin it first")

  tab.click("Save")
  expect captions(tab)[0] == "Picnic" and saved_album(tab).is_pinned(0)
}

test "a sleeping tab says what a button did to the newest album" {
  // Flo has joined the first slide, and is on no other.
  var joined = small_album()
  joined.put_photo(0, Photo { ..joined.photos[0], people: Set.of([0, 5]) })
  var swapped = small_album()
  swapped.put_in_show(3)
  var pinned = small_album()
  for photo in 0..3 { pinned.set_pinned(photo, true) }
  var emptier = small_album()
  emptier.take_out_of_show(0)

  (start, newer, button, news) = each(
    (small_album(), joined, "Take this slide out", "That was the only slide with Flo."),
    (small_album(), swapped, "Swap until none would help", "Made 1 swap."),
    (
      pinned,
      emptier,
      "Add slides for those left out",
      "Added 1 slide, with beats from the longest.",
    ),
  )
  tab = open_album(start)
  save_elsewhere(tab, newer, is_heard: false)
  tab.click(button)
  expect tab.is_visible(news)
}

// Opens Porch's form, which already has Ann, and picks Flo.
fn pick_flo() -> BrowserTab {
  tab = open_album(mine())
  tab.click("Edit this photo")
  tab.type("Who's in it", "flo")
  tab.click(role(:option, "Flo York"))
  tab
}

test "a form doesn't save Gus when Flo was picked, and another tab has removed her and added him" {
  (tab, other) = (pick_flo(), open_tab("/"))
  tab.type("Caption", "Picnic")
  for step in ["Family", "Edit Flo", "Remove from the family", "Edit York"] { other.click(step) }
  other.type(css("textarea"), "Gus")
  other.click("Save")
  wait(1s)
  tab.press_in("Caption", "enter")
  expect saved_album(tab).photos == mine().photos
  expect is_held_back(tab) and tab.value("Caption") == "Picnic"
}

fn with_year_for(person: Int) -> Album {
  var album = mine()
  album.put_person(person, Person { ..album.family.people[person], born: 1950 })
  album
}

test "a form is held back by an edit to someone who was picked, until they're taken out again" {
  tab = pick_flo()
  tab.type("Caption", "Picnic")
  save_elsewhere(tab, with_year_for(5), is_heard: true)
  expect is_held_back(tab) and tab.is_disabled("Save")
  tab.press_in("Who's in it", "backspace")
  tab.click("Save")
  expect captions(tab)[0] == "Picnic" and saved_album(tab).people_in(0).keys() == [0]
}

test "a form isn't held back by an edit to someone who was already in its photo" {
  tab = pick_flo()
  save_elsewhere(tab, with_year_for(0), is_heard: each(false, true))
  tab.click("Save")
  expect saved_album(tab).people_in(0).keys() == [0, 5]
}

test "renaming a household holds back a form that chose it, but not one that already had it" {
  (household, is_lost) = each((2, true), (0, false))
  tab = open_album(mine())
  for step in ["Family", "Edit Ann"] { tab.click(step) }
  if is_lost { tab.type("Household", "York") }
  var newer = mine()
  newer.put_household(household, Household { name: "Hull" })
  save_elsewhere(tab, newer, is_heard: true)
  expect is_held_back(tab) == is_lost and tab.is_disabled("Save") == is_lost
}

// Every field that chooses a relative or a household. Each is given Flo or York.
table Chooser   | list: Str | opener: Str       | typed_in: Str      | field: Str {
  old_photo     | "Photos"  | "Edit Porch"      | "Caption"          | "Who's in it"
  new_photo     | "Photos"  | "List a photo"    | "Caption"          | "Who's in it"
  person        | "Family"  | "Edit Ann"        | "Name"             | "Household"
  old_household | "Family"  | "Edit Leeds"      | "Household's name" | "Descends from"
  new_household | "Family"  | "Add a household" | "Household's name" | "Descends from"
}

fn Chooser.is_of_people(self) -> Bool { @list == "Photos" }

fn Chooser.choose(self, tab: BrowserTab, name: Str) {
  tab.type(@field, name)
  if @is_of_people() { tab.click(css("[role=option]", showing: name)) }
}

// Whether what's called Typed has Flo, or York.
fn Chooser.is_saved_in(self, album: Album) -> Bool {
  match self {
    :old_photo | :new_photo =>
      album.photos.any((_, it) => it.caption == "Typed" and it.people.has(5))
    :person => album.family.people[0] == Person { name: "Typed", household: 2 }
    else => album.family.households.values().has(Household { name: "Typed", parent: 2 })
  }
}

fn with_newcomers(take album: Album, household: Str, name: Str) -> Album {
  home = unused_id(album.family.households)
  album.put_household(home, Household { name: household })
  album.put_person(unused_id(album.family.people), Person { name, household: home })
  album
}

test "whatever a form has chosen, it's held back once that has gone, whoever has come since" {
  set_time_limit(4m)
  chooser = Chooser.all[each(0..Chooser.all.size)]
  var without_york = mine()
  without_york.remove_household(2)
  paris = with_newcomers(without_york, "Paris", "Hal")
  var gus = copy paris, namesake = copy paris
  gus.put_person(unused_id(gus.family.people), Person { name: "Gus", household: 2 })
  namesake.put_person(unused_id(namesake.family.people), Person { name: "Flo", household: 0 })

  tab = open_album(mine())
  for (newer, is_lost) in [
    (without_york, true),
    (gus, true),
    (namesake, true),
    (with_newcomers(mine(), "Paris", "Gus"), false),
  ] {
    for is_heard in [true, false] {
      save_elsewhere(tab, mine(), is_heard: true)
      for step in [chooser.list, chooser.opener] { tab.click(step) }
      chooser.choose(tab, if chooser.is_of_people() { "Flo" } else { "York" })
      tab.type(chooser.typed_in, "Typed")
      save_elsewhere(tab, newer, is_heard: is_heard)
      if not is_held_back(tab) { tab.click("Save") }
      expect is_held_back(tab) == is_lost
      if not is_lost {
        expect chooser.is_saved_in(saved_album(tab))
        continue
      }

      expect saved_album(tab) == newer and tab.value(chooser.typed_in) == "Typed"
      expect tab.has_text(css("dialog form"), if chooser.is_of_people() { "Flo" } else { "York" })
      tab.click("Cancel")
    }
  }
}

// An edit types its entry in its field, if it has one, and then presses its button.
table Edit        | list: Str | opener: Str        | field: Text?       | entry: Str                 | button: Str {
  caption         | "Photos"  | "Edit Photo 4"     | "Caption"          | "Photo 4b"                 | "Save"
  date            | "Photos"  | "Edit Photo 4"     | "Date"             | "1999"                     | "Save"
  delete_photo    | "Photos"  | "Edit Photo 4"     | none               | ""                         | "Delete photo"
  new_photo       | "Photos"  | "List a photo"     | "Caption"          | "Lake"                     | "Save"
  birth           | "Family"  | "Edit Di Lee"      | "Year of birth"    | "1980"                     | "Save"
  move_to_york    | "Family"  | "Edit Di Lee"      | "Household"        | "York"                     | "Save"
  remove_person   | "Family"  | "Edit Di Lee"      | none               | ""                         | "Remove from the family"
  add_to_york     | "Family"  | "Edit York"        | css("textarea")    | "Gus"                      | "Save"
  york_from_leeds | "Family"  | "Edit York"        | "Descends from"    | "Leeds"                    | "Save"
  leeds_from_york | "Family"  | "Edit Leeds"       | "Descends from"    | "York"                     | "Save"
  remove_york     | "Family"  | "Edit York"        | none               | ""                         | "Remove it and its people"
  new_household   | "Family"  | "Add a household"  | "Household's name" | "Hull"                     | "Save"
  sheet           | "Family"  | "Import relatives" | "Cells"            | "Name,Household\nHal,Bath" | "Import"
  tempo           | "Family"  | "Change the music" | "Beats a minute"   | "80"                       | "Save"
}

// Whether the quick edit has changed something that the slow one edits, removes or has chosen.
table holds_back(slow: Edit, quick: Edit) -> Bool {
  :caption or :date or :delete_photo        | :caption or :date or :delete_photo        => true
  // Di is in Photo 4, so removing her changes it.
  :caption or :date or :delete_photo        | :remove_person                            => true
  :birth or :move_to_york or :remove_person | :birth or :move_to_york or :remove_person => true
  :add_to_york or :york_from_leeds or :remove_york | :york_from_leeds or :remove_york   => true
  :remove_york                              | :add_to_york or :move_to_york             => true
  :york_from_leeds or :leeds_from_york      | :york_from_leeds or :leeds_from_york      => true
  :move_to_york or :leeds_from_york         | :remove_york                              => true
  :tempo                                    | :tempo                                    => true
  _                                         | _                                         => false
}

fn Edit.begin(self, tab: BrowserTab, from: Album) {
  save_elsewhere(tab, from, is_heard: true)
  for step in [@list, @opener] { tab.click(step) }
  tab.type(@field else return, @entry)
}

fn Edit.made_to(self, tab: BrowserTab, album: Album) -> Album {
  @begin(tab, album)
  tab.click(@button)
  saved_album(tab)
}

test "of two edits that overlap, heard or not, the later is held back just if they clash, or else both are kept" {
  set_time_limit(4m)
  quick = Edit.all[each(0..Edit.all.size)]
  tab = open_small()
  newer = quick.made_to(tab, small_album())
  expect newer != small_album()
  for slow in Edit.all {
    expected = if holds_back(slow, quick) { copy newer } else { slow.made_to(tab, newer) }
    for is_heard in [true, false] {
      slow.begin(tab, small_album())
      save_elsewhere(tab, newer, is_heard: is_heard)
      if not is_held_back(tab) { tab.click(slow.button) }
      expect saved_album(tab) == expected
      expect is_held_back(tab) == holds_back(slow, quick)
      if not is_held_back(tab) { continue }

      expect tab.is_disabled("Save")
      if slow.field is some(field) and field != "Household" and field != "Descends from" {
        expect tab.value(field) == slow.entry
      }

      tab.click("Cancel")
    }
  }
}
