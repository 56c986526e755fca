// Reads relatives and photos from spreadsheets, since nobody wants to type in hundreds of either.
import csv
import unicode
import ./album { Album }
import ./family { Family, Household, HouseholdId, Person, PersonId, Year, unused_id }
import ./naming { is_same_name }
import ./photo { Photo, Taken }

pub data SheetProblem { message: Text }

// `number` is the one that a spreadsheet shows beside the row.
data Row { number: Int, cells: Map<Text, Text> }

fn Row.cell(self, column: Str) -> Text { @cells.get(column) else "" }

fn Row.problem(self, what: Str) -> SheetProblem {
  SheetProblem { message: "Row {@number}: {what}" }
}

// Everyone is still in their household, and no parent or year that was given has changed.
spec fn keeps_known(before: Family, after: Family) -> Bool {
  keeps_parents = every id, household in before.households {
    after.households.has(id)
      and (household.parent is none or after.households[id].parent == household.parent)
  }

  keeps_people = every id, person in before.people {
    after.people.has(id)
      and after.people[id].name == person.name
      and after.people[id].household == person.household
      and (person.born is none or after.people[id].born == person.born)
  }

  keeps_parents and keeps_people
}

// Adds a sheet of relatives or of photos, which its headings tell apart. One bad row refuses it
// all.
pub fn add_sheet(edit album: Album, text: Str) {
  claim if fails { identical(album, old album) }
  claim keeps_known(old album.family, album.family)
  claim every id, listed in old album.photos { album.photos.get(id) == listed }

  (headings, rows) = read_rows(text)
  var changed = album
  if headings.has("name") and headings.has("household") {
    var relatives = List<Person>()
    for row in rows {
      invariant keeps_known(album.family, changed.family)

      relatives.push(relative_in(edit changed, row))
    }

    add_relatives(edit changed, relatives)
    for row in rows {
      invariant keeps_known(album.family, changed.family)

      link_household(edit changed, row)
    }
  } else if headings.has("caption") and headings.has("people") {
    for row in rows {
      invariant every id, listed in album.photos { changed.photos.get(id) == listed }

      add_photo(edit changed, row, album)
    }
  } else {
    fail SheetProblem {
      message: "The first row needs the headings Name and Household, or Caption and People.",
    }
  }

  album = changed
}

fn read_rows(text: Str) -> (List<Text>, List<Row>) {
  first_line = text.cut('\n').0
  separator: csv.Separator = if first_line.has('\t') {
    '\t'
  } else {
    csv.guess_separator(first_line)
  }

  lines = csv.reader_with_blank_lines(csv.repair(text, separator), separator).read_all() catch e {
    fail SheetProblem { message: "That isn't a spreadsheet's text: {e}" }
  }

  headings = (lines.first() else []).map(heading => unicode.lower(unicode.trim(heading)))
  var rows = List<Row>()
  for index, line in lines {
    if index == 0 or line.all(cell => cell.is_blank()) { continue }
    var row = Row { number: index + 1, cells: Map() }
    for column, cell in line {
      if cell.is_blank() { continue }
      heading = headings.get(column) else fail row.problem("there are more cells than headings.")
      row.cells[heading] = unicode.trim(cell)
    }

    rows.push(row)
  }

  (headings, rows)
}

// The household that a row names in this column, which is added if it's new.
fn household_in(edit album: Album, row: Row, column: Str) -> HouseholdId {
  claim keeps_known(old album.family, album.family)

  name = row.cell(column)
  found = album.family.households.filter((_, household) => is_same_name(household.name, name))
  if found.size > 1 {
    fail row.problem(
      "more than one household is called {name}. Give them different names under Family."
    )
  }

  if found.keys() is [known] { return known }
  id = unused_id(album.family.households)
  album.put_household(id, Household { name })
  id
}

fn relative_in(edit album: Album, row: Row) -> Person {
  claim keeps_known(old album.family, album.family)

  if row.cell("name").is_empty() or row.cell("household").is_empty() {
    fail row.problem("a relative needs a name and a household.")
  }

  born = row.cell("born").to_int().map(year => Year.of(year)) else none
  if born is none and not row.cell("born").is_empty() {
    fail row.problem("“{row.cell("born")}” isn't a year.")
  }

  Person { name: row.cell("name"), household: household_in(edit album, row, "household"), born }
}

// Exact matches go first, so that a row can't fill in the year of someone whom a later row lists
// as they are. Each relative is matched once at most.
fn add_relatives(edit album: Album, rows: [Person]) {
  claim keeps_known(old album.family, album.family)

  var unmatched = copy album.family.people
  var seen = Set<(Text, HouseholdId, Year?)>(), remaining = List<Person>()
  for row in rows {
    if not seen.add((unicode.name_key(row.name), row.household, row.born)) { continue }
    if take_match(edit unmatched, row, born => born == row.born) is none { remaining.push(row) }
  }

  for row in remaining {
    invariant keeps_known(old album.family, album.family)

    if take_match(edit unmatched, row, born => born is none or row.born is none) is some(id) {
      known = album.family.people[id]
      album.put_person(id, Person { ..known, born: known.born else row.born })
    } else {
      album.put_person(unused_id(album.family.people), row)
    }
  }
}

// Takes out the first listed who has the row's name and household, and a year that fits.
fn take_match(
  edit people: Map<PersonId, Person>,
  row: Person,
  fits: fn(Year?) -> Bool,
) -> PersonId? {
  namesakes = people.filter(
    (_, person) => person.household == row.household
      and fits(person.born)
      and is_same_name(person.name, row.name)
  )

  id = try namesakes.keys().first()
  people.retain((other, _) => other != id)
  id
}

fn link_household(edit album: Album, row: Row) {
  claim keeps_known(old album.family, album.family)

  if row.cell("descends from").is_empty() { return }
  id = household_in(edit album, row, "household")
  parent = household_in(edit album, row, "descends from")
  if album.family.households.get(id)?.parent is some(given) and given != parent {
    (name, first, second) =
      (row.cell("household"), album.family.household_name(given), row.cell("descends from"))
    fail row.problem(
      "{name} already descends from {first}, so it can't descend from {second}. Two households need different names."
    )
  }

  if not album.family.can_descend_from(id, parent) {
    fail row.problem("{row.cell("household")} would descend from itself.")
  }

  album.put_household(id, Household { name: album.family.household_name(id), parent })
}

// A photo that was listed before this sheet, with the same people and date, isn't added again.
fn add_photo(edit album: Album, row: Row, before: Album) {
  claim every id, listed in old album.photos { album.photos.get(id) == listed }

  if row.cell("caption").is_empty() { fail row.problem("a photo needs a caption.") }
  var photo = Photo { caption: row.cell("caption"), taken: Taken.read(row.cell("date")) }
  if photo.taken is none and not row.cell("date").is_empty() {
    fail row.problem("write the date as 1962, 1962-07 or 1962-07-04.")
  }

  for name in naming.names_in(album.family, row.cell("people")) {
    photo.people.add(person_named(album.family, name, row))
  }

  is_listed = before.photos.any(
    (_, other) => other.caption == photo.caption
      and other.taken == photo.taken
      and other.people == photo.people
  )
  if not is_listed { album.put_photo(unused_id(album.photos), photo) }
}

fn person_named(family: Family, name: Str, row: Row) -> PersonId {
  match naming.people_called(family, name) {
    [id] => id
    [] => fail row.problem("nobody in the family is called {name}.")
    several => fail row.problem("{name} could be several people. {advice_for(family, several)}")
  }
}

fn advice_for(family: Family, namesakes: [PersonId]) -> Text {
  remedy = "different names or years under Family."
  spellings = namesakes.filter_map(id => naming.spelling_of(family, id))
  example = spellings.first() else return "Give them {remedy}"
  separators = if example.has(',') or example.has(';') {
    ", with semicolons between names"
  } else {
    ""
  }

  advice = "Write it like “{example}”{separators}."
  if spellings.size == namesakes.size { return advice }
  "{advice} Some of them can't be told apart until you give them {remedy}"
}
