import test_tabs { css, open_tab, wait }
import ./pages {
  captions, choose_from_file, choose_in_form, column, download_cut_list, import_sheet, lengths,
  open_album, open_file, open_new_show, open_small, paste_sheet, retitle, text_of, with_lead_in,
}
import ./rules/helpers { older_album }

with test_tabs

test "a new show is empty but still fills its music, and every list says what to do" {
  tab = open_new_show()
  expect captions(tab) == ["Title card"] and lengths(tab) == [96]
  expect text_of(tab, ".progress") == "0 of 0 relatives and 0 of 0 households so far"
  for (list, advice) in [
    ("Swaps", "Swaps will be suggested"),
    ("Screen time", "Add relatives under Family"),
    ("Photos", "List a photo, with its date"),
    ("Family", "Begin with the oldest household"),
  ] {
    tab.click(list)
    expect tab.has_text(css(".drawer"), advice)
  }

  retitle(tab, "Lee Day")
  expect text_of(tab, ".screen") == "Lee Day"
}

test "a show is replaced only once that's confirmed, and opens again from its file" {
  tab = open_small()
  choose_from_file(tab, "Save to a file")
  saved = tab.downloads()[0]
  expect saved.name == "Test.json"

  for (answer, slides) in [("Cancel", 3), ("Replace", 16)] {
    choose_from_file(tab, "Open the example")
    tab.click(answer)
    expect captions(tab).size == slides
  }

  open_file(tab, saved.name, saved.body)
  expect lengths(tab) == [4, 2, 6] and text_of(tab, ".roll.left_out li") == "York: Eve"
}

test "the browser asks before a title that's still being typed is lost" {
  tab = open_small()
  tab.type("Title of the show", "Lee Day")
  tab.reload()
  expect tab.browser_messages() == ["Leave site?"]

  retitle(tab, "Lee Day")
  tab.reload()
  expect tab.browser_messages().size == 1 and tab.value("Title of the show") == "Lee Day"
}

test "the browser asks before any open form is lost, and not once it has been closed" {
  (list, opener) = each(
    ("Family", "Add a household"),
    ("Family", "Edit Ann Lee"),
    ("Family", "Import relatives"),
    ("Photos", "List a photo"),
    ("Photos", "Import photos"),
    ("Swaps", "Change the music"),
  )

  tab = open_small()
  for step in [list, opener, "Cancel"] { tab.click(step) }
  tab.reload()
  expect tab.browser_messages().is_empty()
  for step in [list, opener] { tab.click(step) }
  tab.reload()
  expect tab.browser_messages() == ["Leave site?"]
}

test "a damaged file is refused, and a damaged save is reported" {
  tab = open_small()
  damaged = (tab.stored(:unsent, "album") else "").replace(`"beats":4`, `"beats":5`)
  open_file(tab, "old.json", damaged)
  expect tab.has_text(css(".toast"), "old.json isn't a show") and lengths(tab) == [4, 2, 6]

  tab.store(:unsent, "album", damaged)
  tab.reload()
  expect text_of(tab, ".notice")
    .starts_with("The show that was saved in this browser can't be read")
}

test "a show that was saved with one song opens, from the browser or from its file" {
  tab = open_tab("/")
  if each(false, true) {
    tab.store(:unsent, "album", older_album)
    tab.reload()
  } else {
    open_file(tab, "Old.json", older_album)
  }

  expect text_of(tab, ".song") == "Waltz · 60 bpm · 8 beats" and lengths(tab) == [4, 4]
  tab.click("Pinned")
  tab.reload()
  expect text_of(tab, ".facts span") == "Slide 1 of 2 · 4.5 s" and tab.is_visible("Pin")
}

test "the cut list gives each slide's start and end" {
  tab = open_small()
  expect download_cut_list(tab).map(cells => cells.join(",")) == [
    "1,0.000,4.000,4,Photo 0,1950,Ann Lee,,Music box",
    "2,4.000,6.000,2,Photo 1,1951,Ann Lee; Bob Lee; Cy Lee; Di Lee,,Music box",
    "3,6.000,12.000,6,Photo 2,1952,Ann Lee; Bob Lee,,Music box",
  ]
}

test "the cut list follows a lead-in, a tempo that isn't whole, and a cut that has been moved" {
  tab = open_album(with_lead_in())
  tab.press_in("Cut after Photo 1", "right")
  expect download_cut_list(tab).map(cells => cells[1..4].join(","))
    == ["0.000,3.907,4", "3.907,5.853,3", "5.853,9.501,5"]
}

test "the cut list starts with the mark that tells a spreadsheet how to read its accents" {
  tab = open_small()
  choose_from_file(tab, "Download the cut list")
  expect tab.downloads()[0].body.starts_with("\u{feff}Slide,")
}

test "a show is made from nothing but two spreadsheets" {
  tab = open_new_show()
  tab.click("Import relatives")
  paste_sheet(tab, "Name\tHousehold\nAnn Lee\tLeeds\nBob Lee\tLeeds\nCy Lee\tYork")
  expect tab.is_visible("Added 3 relatives.")
    and text_of(tab, ".headcount") == "3 relatives in 2 households"

  import_sheet(tab, :photos, "Caption,People\nPicnic,Ann\nBarn,Zed")
  expect text_of(tab, "form .alert") == "Row 3: nobody in the family is called Zed."
  tab.add_file("photos.csv", "text/csv", "Caption,People\nPicnic,Ann; Bob")
  choose_in_form(tab, "photos.csv")
  wait(1s)
  tab.click("Import")
  expect tab.is_visible("Added 1 photo.")

  tab.click("Swaps")
  tab.click("Swap in Picnic")
  expect captions(tab) == ["Picnic"] and lengths(tab) == [96]
  expect text_of(tab, ".roll li") == "York: Cy"
}

test "an import names the columns that it didn't read" {
  tab = open_small()
  import_sheet(tab, :photos, "Caption,People,People 2,Date taken,Notes\nPicnic,Ann,Flo,1962,")
  expect tab.is_visible("Added 1 photo. Nothing under “people 2” and “date taken” was read.")
}

table Heading | spelling: Str {
  blank       | ""
  repeated    | "people"
  unknown     | "guests"
}

data ExtraColumn { heading: Heading, is_filled: Bool }
type ExtraColumns = List<ExtraColumn> where it.size <= 3

test "whoever a row names is in its photo, or else the page says why not" (extras: ExtraColumns) {
  set_time_limit(2m)
  names: List<Text> = ["Bob", "Cy", "Di"]
  var headings = "Caption,People", cells = "Picnic,Ann"
  var written: List<(Text, Text)> = [("Ann", "people")]
  for index, extra in extras {
    headings.add(",{extra.heading.spelling}")
    cells.add(if extra.is_filled { ",{names[index]}" } else { "," })
    if extra.is_filled { written.push((names[index], extra.heading.spelling)) }
  }

  tab = open_small()
  import_sheet(tab, :photos, "{headings}\n{cells}")

  used = Set.of(written.map(((_, heading)) => heading))
  if used.has("") or used.size < written.size {
    expect text_of(tab, "form .alert").starts_with("Row 2: ")
    return
  }

  for (name, heading) in written {
    expect column(tab, 3)[5].contains(name) != tab.has_text(css(".toast"), "“{heading}”")
  }
}

test "a sheet with ditto marks is refused at the first, and adds nobody" {
  sheet = each(
    "Name\tHousehold\nAnn Lee\tLeeds\nBob Lee\t\"\nCy Lee\t\"\nDi Ward\tYork",
    "Name\tHousehold\nAnn Lee\tLeeds\nBob Lee\t”\nCy Lee\t”\nDi Ward\tYork",
    "Name,Household\nAnn Lee,Leeds\nBob Lee,\"\"\"\"\nCy Lee,\"\"\"\"\nDi Ward,York",
    "Name\tHousehold\tAddress\nAnn Lee\tLeeds\t1 Elm\nBob Lee\tLeeds\t\"\nCy Lee\tLeeds\t\"\nDi Ward\tYork\t2 Oak",
  )

  tab = open_new_show()
  import_sheet(tab, :relatives, sheet)
  expect text_of(tab, ".headcount") == "0 relatives in 0 households"
  expect text_of(tab, "form .alert")
    == "Row 3: a cell has only a ditto mark. Write out what it stands for."

  tab.type("Cells", "")
  paste_sheet(tab, "Name\tHousehold\nAnn Lee\tLeeds\nBob Lee\tLeeds\nCy Lee\tLeeds\nDi Ward\tYork")
  expect tab.is_visible("Added 4 relatives.")
}
