// Pasting a sheet, or choosing its file. namesakes.tests has the sheets with repeated names.
import test_tabs { css, wait }
import ./page_helpers {
  captions, choose_in_form, column, import_sheet, lengths, mine, open_album, open_new_show,
  open_small, paste_sheet, text_of,
}

with test_tabs

test "a show is made from nothing but two spreadsheets" {
  tab = open_new_show()
  tab.click("Import relatives")
  paste_sheet(tab, "Name\tHousehold\nAnn Lee\tLeeds\nBob Lee\tLeeds\nCy Lee\tYork")
  expect tab.is_visible("Added 3 relatives.")
    and text_of(tab, ".headcount") == "3 relatives in 2 households"

  import_sheet(tab, :photos, "Caption,People\nPicnic,Ann\nBarn,Zed")
  expect text_of(tab, "form .alert") == "Row 3: nobody in the family is called Zed."
  tab.add_file("photos.csv", "text/csv", "Caption,People\nPicnic,Ann; Bob")
  choose_in_form(tab, "photos.csv")
  wait(1s)
  tab.click("Import")
  expect tab.is_visible("Added 1 photo.")

  tab.click("Swaps")
  tab.click("Swap in Picnic")
  expect captions(tab) == ["Picnic"] and lengths(tab) == [96]
  expect text_of(tab, ".roll li") == "York: Cy"
}

test "a sheet's headings decide what it lists, whichever form it's pasted in" {
  tab = open_album(mine())
  import_sheet(tab, :relatives, "Caption\tPeople\nPicnic\tAnn")
  expect tab.is_visible("Added 1 photo.")
}

test "a quote that's never closed, or a file that isn't UTF-8, is refused with the reason" {
  tab = open_album(mine())
  import_sheet(tab, :relatives, "Caption,People\n\"Say cheese,Ann\nPike,Bob")
  expect text_of(tab, "form .alert")
    == "That isn't a spreadsheet's text: a quote isn't closed, on line 2"

  // In Latin-1, that byte is the ë of Zoë.
  tab.add_file("family.csv", "text/csv", concat(["Name,Household\nZo", [0xeb], ",York"]))
  choose_in_form(tab, "family.csv")
  wait(1s)
  expect text_of(tab, "form .alert") == "Save the sheet as “CSV UTF-8”, or paste its cells here."
}

test "an import names the columns that it didn't read" {
  tab = open_small()
  import_sheet(tab, :photos, "Caption,People,People 2,Date taken,Notes\nPicnic,Ann,Flo,1962,")
  expect tab.is_visible("Added 1 photo. Nothing under “people 2” and “date taken” was read.")
}

table Heading | spelling: Str {
  blank       | ""
  repeated    | "people"
  unknown     | "guests"
}

data ExtraColumn { heading: Heading, is_filled: Bool }
type ExtraColumns = List<ExtraColumn> where it.size <= 3

test "whoever a row names is in its photo, or else the page says why not" (extras: ExtraColumns) {
  set_time_limit(2m)
  names: List<Text> = ["Bob", "Cy", "Di"]
  var headings = "Caption,People", cells = "Picnic,Ann"
  var written: List<(Text, Text)> = [("Ann", "people")]
  for index, extra in extras {
    headings.add(",{extra.heading.spelling}")
    cells.add(if extra.is_filled { ",{names[index]}" } else { "," })
    if extra.is_filled { written.push((names[index], extra.heading.spelling)) }
  }

  tab = open_small()
  import_sheet(tab, :photos, "{headings}\n{cells}")

  used = Set.of(written.map(((_, heading)) => heading))
  if used.has("") or used.size < written.size {
    expect text_of(tab, "form .alert").starts_with("Row 2: ")
    return
  }

  for (name, heading) in written {
    expect column(tab, 3)[5].contains(name) != tab.has_text(css(".toast"), "“{heading}”")
  }
}

test "a sheet with ditto marks is refused at the first, and adds nobody" {
  sheet = each(
    "Name\tHousehold\nAnn Lee\tLeeds\nBob Lee\t\"\nCy Lee\t\"\nDi Ward\tYork",
    "Name\tHousehold\nAnn Lee\tLeeds\nBob Lee\t”\nCy Lee\t”\nDi Ward\tYork",
    "Name,Household\nAnn Lee,Leeds\nBob Lee,\"\"\"\"\nCy Lee,\"\"\"\"\nDi Ward,York",
    "Name\tHousehold\tAddress\nAnn Lee\tLeeds\t1 Elm\nBob Lee\tLeeds\t\"\nCy Lee\tLeeds\t\"\nDi Ward\tYork\t2 Oak",
  )

  tab = open_new_show()
  import_sheet(tab, :relatives, sheet)
  expect text_of(tab, ".headcount") == "0 relatives in 0 households"
  expect text_of(tab, "form .alert")
    == "Row 3: a cell has only a ditto mark. Write out what it stands for."

  tab.type("Cells", "")
  paste_sheet(tab, "Name\tHousehold\nAnn Lee\tLeeds\nBob Lee\tLeeds\nCy Lee\tLeeds\nDi Ward\tYork")
  expect tab.is_visible("Added 4 relatives.")
}
