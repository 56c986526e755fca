// Reads relatives and photos from spreadsheets, since nobody wants to type in hundreds of either.
import csv
import unicode
import ./album { Album }
import ./family { Family, Household, HouseholdId, Person, PersonId, Year, first_name_in, unused_id }
import ./name_keys { is_same_name, key_of, name_key }
import ./photo { Photo, Taken }

part sheets/cells
part sheets/stray_quotes
part sheets/relatives
part sheets/matching
part sheets/photos
part sheets/people
part proofs/sheets

const relative_columns: List<Text> = ["name", "household", "descends from", "born"]
const photo_columns: List<Text> = ["caption", "date", "people"]

pub data SheetProblem { message: Text }

// `number` is the one that a spreadsheet shows beside the row.
data Row { number: Int, cells: Map<Text, Text> }

fn Row.cell(self, column: Str) -> Text { @cells.get(column) else "" }

fn Row.problem(self, what: Str) -> SheetProblem { problem_in(@number, what) }

fn problem_in(number: Int, what: Str) -> SheetProblem {
  SheetProblem { message: "Row {number}: {what}" }
}

// Everyone is still in their household, and no parent or year that was given has changed.
spec fn keeps_known(before: Family, after: Family) -> Bool {
  keeps_parents = every id, household in before.households {
    after.households.has(id)
      and (household.parent is none or after.households[id].parent == household.parent)
  }

  keeps_people = every id, person in before.people {
    after.people.has(id)
      and after.people[id].name == person.name
      and after.people[id].household == person.household
      and (person.born is none or after.people[id].born == person.born)
  }

  keeps_parents and keeps_people
}

// Whether the album already has all that a sheet says.
spec fn has_sheet(album: Album, headings: [Text], rows: [Row]) -> Bool {
  if is_of_relatives(headings) {
    has_relatives(album.family, rows)
  } else {
    has_photos(album, rows)
  }
}

// Adds a sheet of relatives or of photos, which its headings tell apart. One bad row refuses it
// all.
pub fn add_sheet(edit album: Album, text: Str) {
  claim if fails { identical(album, old album) }
  claim keeps_known(old album.family, album.family)
  claim every id, listed in old album.photos { album.photos.get(id) == listed }
  claim identical(album.reel, old album.reel)
  claim identical(album.photos_aside, old album.photos_aside)

  // Together, these two say that a second import changes nothing.
  claim if succeeds {
    read_rows(text) returns (headings, rows) and has_sheet(album, headings, rows)
  }

  claim if read_rows(text) returns (headings, rows) and has_sheet(old album, headings, rows) {
    identical(album, old album)
  }

  // No relative and no photo is added that the sheet doesn't list.
  claim if read_rows(text) returns (_, rows) {
    every id, person in album.family.people {
      old album.family.people.has(id) or people_listed(album.family.households, rows).has(person)
    }
  }

  claim if read_rows(text) returns (_, rows) {
    every id, listed in album.photos {
      old album.photos.has(id) or is_from(listed, album.family, rows)
    }
  }

  claim if read_rows(text) returns (headings, rows) and is_of_photos(headings) {
    succeeds == (every row in rows { is_sound_photo(old album.family, row) })
      and identical(album.family, old album.family)
  }

  (headings, rows) = read_rows(text)
  var changed = album
  if is_of_relatives(headings) {
    add_households_and_relatives(edit changed, rows)
  } else if is_of_photos(headings) {
    add_photos(edit changed, rows, album)
  } else {
    fail SheetProblem {
      message: "The first row needs the headings Name and Household, or Caption and People.",
    }
  }

  album = changed
}

// The headings that have something under them which `add_sheet` has no use for.
pub fn unread_columns(text: Str) -> List<Text> {
  (headings, rows) = read_rows(text)
  known = if is_of_relatives(headings) { relative_columns } else { photo_columns }
  Set.of(rows.flat_map(row => row.cells.keys())).keys().filter(heading => not known.has(heading))
}

fn is_of_relatives(headings: [Text]) -> Bool { headings.has("name") and headings.has("household") }

fn is_of_photos(headings: [Text]) -> Bool {
  headings.has("caption") and headings.has("people") and not is_of_relatives(headings)
}

fn read_rows(pasted: Str) -> (List<Text>, List<Row>) {
  lines = split_into_cells(pasted)
  headings = (lines.first() else []).map(heading => unicode.lower(unicode.trim(heading)))
  var rows = List<Row>()
  for index, line in lines {
    if index == 0 or line.all(cell => cell.is_blank()) { continue }
    var row = Row { number: index + 1, cells: Map() }
    for column, cell in line {
      if cell.is_blank() { continue }

      // A spreadsheet pads its headings with blanks, to the width of its longest row.
      heading = headings.get(column) else ""
      if heading.is_empty() { fail row.problem("there are more cells than headings.") }
      if row.cells.has(heading) {
        fail row.problem("it has two cells under the heading “{heading}”. Put them in one column.")
      }

      row.cells[heading] = unicode.trim(cell)
    }

    rows.push(row)
  }

  (headings, rows)
}
