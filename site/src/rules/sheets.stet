// Reads relatives and photos from spreadsheets, since nobody wants to type in hundreds of either.
import csv
import unicode
import ./album { Album }
import ./family { Family, Household, HouseholdId, Person, PersonId, Year, unused_id }
import ./naming { is_same_name, key_of }
import ./photo { Photo, Taken }

part proofs/sheets

pub data SheetProblem { message: Text }

// `number` is the one that a spreadsheet shows beside the row.
data Row { number: Int, cells: Map<Text, Text> }

fn Row.cell(self, column: Str) -> Text { @cells.get(column) else "" }

fn Row.problem(self, what: Str) -> SheetProblem {
  SheetProblem { message: "Row {@number}: {what}" }
}

// Everyone is still in their household, and no parent or year that was given has changed.
spec fn keeps_known(before: Family, after: Family) -> Bool {
  keeps_parents = every id, household in before.households {
    after.households.has(id)
      and (household.parent is none or after.households[id].parent == household.parent)
  }

  keeps_people = every id, person in before.people {
    after.people.has(id)
      and after.people[id].name == person.name
      and after.people[id].household == person.household
      and (person.born is none or after.people[id].born == person.born)
  }

  keeps_parents and keeps_people
}

// Whether the album already has all that a sheet says.
spec fn has_sheet(album: Album, headings: [Text], rows: [Row]) -> Bool {
  if is_of_relatives(headings) {
    has_relatives(album.family, rows)
  } else {
    has_photos(album, rows)
  }
}

// Adds a sheet of relatives or of photos, which its headings tell apart. One bad row refuses it
// all.
pub fn add_sheet(edit album: Album, text: Str) {
  claim if fails { identical(album, old album) }
  claim keeps_known(old album.family, album.family)
  claim every id, listed in old album.photos { album.photos.get(id) == listed }
  claim identical(album.reel, old album.reel)

  // Together, these two say that a second import changes nothing.
  claim if succeeds {
    read_rows(text) returns (headings, rows) and has_sheet(album, headings, rows)
  }

  claim if read_rows(text) returns (headings, rows) and has_sheet(old album, headings, rows) {
    identical(album, old album)
  }

  // No relative and no photo is added that the sheet doesn't list.
  claim if read_rows(text) returns (_, rows) {
    every id, person in album.family.people {
      old album.family.people.has(id) or people_listed(album.family.households, rows).has(person)
    }
  }

  claim if read_rows(text) returns (_, rows) {
    every id, listed in album.photos {
      old album.photos.has(id) or is_from(listed, album.family, rows)
    }
  }

  claim if read_rows(text) returns (headings, rows) and is_of_photos(headings) {
    succeeds == (every row in rows { is_sound_photo(old album.family, row) })
      and identical(album.family, old album.family)
  }

  (headings, rows) = read_rows(text)
  var changed = album
  if is_of_relatives(headings) {
    add_households_and_relatives(edit changed, rows)
  } else if is_of_photos(headings) {
    add_photos(edit changed, rows, album)
  } else {
    fail SheetProblem {
      message: "The first row needs the headings Name and Household, or Caption and People.",
    }
  }

  album = changed
}

fn is_of_relatives(headings: [Text]) -> Bool { headings.has("name") and headings.has("household") }

fn is_of_photos(headings: [Text]) -> Bool {
  headings.has("caption") and headings.has("people") and not is_of_relatives(headings)
}

fn read_rows(text: Str) -> (List<Text>, List<Row>) {
  first_line = text.cut('\n').0
  separator: csv.Separator = if first_line.has('\t') {
    '\t'
  } else {
    csv.guess_separator(first_line)
  }

  lines = csv.reader_with_blank_lines(csv.repair(text, separator), separator).read_all() catch e {
    fail SheetProblem { message: "That isn't a spreadsheet's text: {e}" }
  }

  headings = (lines.first() else []).map(heading => unicode.lower(unicode.trim(heading)))
  var rows = List<Row>()
  for index, line in lines {
    if index == 0 or line.all(cell => cell.is_blank()) { continue }
    var row = Row { number: index + 1, cells: Map() }
    for column, cell in line {
      if cell.is_blank() { continue }
      heading = headings.get(column) else fail row.problem("there are more cells than headings.")
      row.cells[heading] = unicode.trim(cell)
    }

    rows.push(row)
  }

  (headings, rows)
}

// It's the only household of that name.
spec fn is_called(households: Map<HouseholdId, Household>, id: HouseholdId, name: Str) -> Bool {
  households.has(id) and every other, household in households {
    (key_of(household.name) == key_of(name)) == (other == id)
  }
}

spec fn home_called(households: Map<HouseholdId, Household>, name: Str) -> HouseholdId? {
  opaque

  claim if result is some(id) { households.has(id) }

  households.keys().first_where(id => is_called(households, id, name))
}

spec fn Row.year(self) -> Year? {
  number = @cell("born").to_int() else return none
  Year.of(number)
}

spec fn Row.home(self, households: Map<HouseholdId, Household>) -> HouseholdId? {
  home_called(households, @cell("household"))
}

spec fn Row.is_linked(self, households: Map<HouseholdId, Household>) -> Bool {
  if @cell("descends from").is_empty() { return true }
  id = @home(households) else return false
  parent = home_called(households, @cell("descends from")) else return false
  households[id].parent == parent
}

fn households_called(family: Family, name: Str) -> List<HouseholdId> {
  claim every id: HouseholdId {
    result.has(id)
      == (family.households.has(id) and key_of(family.households[id].name) == key_of(name))
  }

  claim if result.size > 1 { result[0] != result[1] }

  var found = Set<HouseholdId>()
  for id, household in family.households {
    invariant every it: HouseholdId {
      found.has(it)
        == (family.households.has(it)
          and not _rest.has(it)
          and key_of(family.households[it].name) == key_of(name))
    }

    if is_same_name(household.name, name) { found.add(id) }
  }

  found.keys()
}

spec fn Row.has_home(self, households: Map<HouseholdId, Household>) -> Bool {
  @home(households) is not none
}

// It only means something if each row has a home.
spec fn people_listed(households: Map<HouseholdId, Household>, rows: [Row]) -> [Person] {
  rows.map(row => Person {
    name: row.cell("name"),
    household: row.home(households) else 0,
    born: row.year(),
  })
}

spec fn has_relatives(family: Family, rows: [Row]) -> Bool {
  listed = people_listed(family.households, rows)
  (every row in rows {
    row.has_home(family.households) and row.is_linked(family.households)
  }) and every person in listed { accounts_for(family.people, listed, person) }
}

fn add_households_and_relatives(edit album: Album, rows: [Row]) {
  claim keeps_known(old album.family, album.family)
  claim identical(album.photos, old album.photos) and identical(album.reel, old album.reel)
  claim if succeeds { has_relatives(album.family, rows) }
  claim if has_relatives(old album.family, rows) { identical(album, old album) }
  claim if succeeds {
    every id, person in album.family.people {
      old album.family.people.has(id) or people_listed(album.family.households, rows).has(person)
    }
  }

  relatives = relatives_in(edit album, rows)
  proof are_the_people_listed(album.family.households, rows, relatives)
  add_relatives(edit album, relatives)
  link_households(edit album, rows)
  proof are_the_people_listed(album.family.households, rows, relatives)
}

fn relatives_in(edit album: Album, rows: [Row]) -> List<Person> {
  claim keeps_known(old album.family, album.family)
  claim same_but_for_households(old album, album)
  claim if succeeds {
    result.size == rows.size
      and every i, row in rows { row.reads_as(album.family.households, result[i]) }
  }

  claim if every row in rows { row.has_home(old album.family.households) } {
    identical(album, old album)
  }

  var relatives = List<Person>()
  for index, row in rows {
    invariant keeps_known(old album.family, album.family)
      and same_but_for_households(old album, album)
    invariant relatives.size == index
    invariant every i in 0..index { rows[i].reads_as(album.family.households, relatives[i]) }
    invariant if every it in rows { it.has_home(old album.family.households) } {
      identical(album, old album)
    }

    relatives.push(relative_in(edit album, row))
  }

  relatives
}

fn link_households(edit album: Album, rows: [Row]) {
  claim keeps_known(old album.family, album.family) and same_but_for_households(old album, album)
  claim keeps_names(old album.family.households, album.family.households)
  claim if succeeds {
    every row in rows { row.is_linked(album.family.households) }
  }

  claim if every row in rows { row.is_linked(old album.family.households) } {
    identical(album, old album)
  }

  for index, row in rows {
    invariant keeps_known(old album.family, album.family)
      and same_but_for_households(old album, album)
    invariant keeps_names(old album.family.households, album.family.households)
    invariant every done in rows[..index] { done.is_linked(album.family.households) }
    invariant if every it in rows { it.is_linked(old album.family.households) } {
      identical(album, old album)
    }

    link_household(edit album, row)
  }
}

// The household that a row names in this column, which is added if it's new.
fn household_in(edit album: Album, row: Row, column: Str) -> HouseholdId {
  claim keeps_known(old album.family, album.family) and same_but_for_households(old album, album)
  claim keeps_names(old album.family.households, album.family.households)
  claim if succeeds {
    home_called(album.family.households, row.cell(column)) == result
  }

  claim if home_called(old album.family.households, row.cell(column)) is not none {
    succeeds and identical(album, old album)
  }

  name = row.cell(column)
  found = households_called(album.family, name)
  proof finds_the_only_one(album.family.households, name)
  prove if found.size > 1 { found.has(found[0]) and found.has(found[1]) }
  if found.size > 1 {
    fail row.problem(
      "more than one household is called {name}. Give them different names under Family."
    )
  }

  if found is [known] {
    prove every other: HouseholdId { found.has(other) == (other == known) }
    prove every other, household in album.family.households {
      (key_of(household.name) == key_of(name)) == found.has(other)
    }

    prove is_called(album.family.households, known, name)
    return known
  }

  prove every other: HouseholdId { not found.has(other) }
  id = unused_id(album.family.households)
  prove not album.family.households.has(id)
  album.put_household(id, Household { name })
  proof names_are_kept(old album.family.households, album.family.households, id)
  proof finds_the_only_one(album.family.households, row.cell(column))
  prove is_called(album.family.households, id, row.cell(column))
  id
}

fn relative_in(edit album: Album, row: Row) -> Person {
  claim keeps_known(old album.family, album.family) and same_but_for_households(old album, album)
  claim keeps_names(old album.family.households, album.family.households)
  claim if succeeds { row.reads_as(album.family.households, result) }
  claim if row.has_home(old album.family.households) { identical(album, old album) }

  if row.cell("name").is_empty() or row.cell("household").is_empty() {
    fail row.problem("a relative needs a name and a household.")
  }

  born = row.cell("born").to_int().map(year => Year.of(year)) else none
  if born is none and not row.cell("born").is_empty() {
    fail row.problem("“{row.cell("born")}” isn't a year.")
  }

  Person { name: row.cell("name"), household: household_in(edit album, row, "household"), born }
}

spec fn is_namesake(a: Person, b: Person) -> Bool {
  key_of(a.name) == key_of(b.name) and a.household == b.household
}

spec fn is_same_person(a: Person, b: Person) -> Bool { is_namesake(a, b) and a.born == b.born }

// No row lists them exactly, or else the family has a double of them to answer that row.
spec fn is_spare(people: Map<PersonId, Person>, rows: [Person], id: PersonId) -> Bool {
  people.has(id)
    and ((every row in rows { not is_same_person(people[id], row) })
      or any other, double in people { other != id and is_same_person(double, people[id]) })
}

// Someone is just as the row says. A row with no year may also be a namesake whom no other row
// needs.
spec fn accounts_for(people: Map<PersonId, Person>, rows: [Person], row: Person) -> Bool {
  any id, person in people {
    is_same_person(person, row)
      or (is_namesake(person, row) and row.born is none and is_spare(people, rows, id))
  }
}

// How a row's year and a relative's have to compare.
type Years = same | one_missing

// Exact matches go first, so that a row can't fill in the year of someone whom a later row lists
// as they are. Each relative is matched once at most.
fn add_relatives(edit album: Album, rows: [Person]) {
  spec before = old album.family.people
  claim keeps_known(old album.family, album.family)
  claim identical(album.photos, old album.photos) and identical(album.reel, old album.reel)
  claim identical(album.family.households, old album.family.households)
  proved require every row in rows { album.family.households.has(row.household) }
  claim every row in rows { accounts_for(album.family.people, rows, row) }
  claim every id, person in album.family.people { before.has(id) or rows.has(person) }
  claim if every row in rows { accounts_for(before, rows, row) } { identical(album, old album) }

  var unmatched = copy album.family.people
  remaining = take_exact_matches(edit unmatched, rows)
  spec spare = unmatched
  spec is_repeat = every row in rows { accounts_for(before, rows, row) }
  prove if is_repeat {
    every row in remaining {
      row.born is none and any _, person in unmatched { is_namesake(person, row) }
    }
  } by {
    spare_is_unmatched(before, unmatched, rows, remaining)
  }

  for index, row in remaining {
    invariant keeps_known(old album.family, album.family)
    invariant identical(album.photos, old album.photos) and identical(album.reel, old album.reel)
    invariant identical(album.family.households, old album.family.households)
    invariant every id, person in unmatched {
      spare.get(id) == person and album.family.people.get(id) == person
    }

    invariant every id, person in before { spare.has(id) or album.family.people.get(id) == person }
    invariant every id, person in album.family.people { before.has(id) or rows.has(person) }
    invariant every done in remaining[..index] {
      is_settled(album.family.people, unmatched, spare, done)
    }

    invariant if is_repeat { identical(album, old album) }
    invariant if is_repeat {
      every later in index..remaining.size {
        any _, person in unmatched { is_namesake(person, remaining[later]) }
      }
    }

    spec earlier = album.family.people
    spec was_unmatched = unmatched
    if take_match(edit unmatched, row, :one_missing) is some(id) {
      known = album.family.people[id]
      if row.born is not none { album.put_person(id, Person { ..known, born: row.born }) }
      prove is_settled(album.family.people, unmatched, spare, row)
    } else {
      id = unused_id(album.family.people)
      album.put_person(id, row)
      prove album.family.people.get(id) == row and not unmatched.has(id)
      prove rows.has(row)
      prove is_settled(album.family.people, unmatched, spare, row)
    }

    prove every id, person in earlier {
      was_unmatched.has(id) or album.family.people.get(id) == person
    }
  }

  prove every row in rows { accounts_for(album.family.people, rows, row) } by {
    settled_is_accounted_for(before, spare, album.family.people, unmatched, rows, remaining, row)
  }
}

// Takes out one relative for each row that has their name, household and year, and returns the
// other rows, without repeats.
fn take_exact_matches(edit unmatched: Map<PersonId, Person>, rows: [Person]) -> List<Person> {
  claim are_matched(old unmatched, unmatched, rows, result)

  var seen = Set<(Text, HouseholdId, Year?)>(), remaining = List<Person>()
  for index, row in rows {
    invariant every key: (Text, HouseholdId, Year?) {
      seen.has(key) == any done in rows[..index] {
        key_of(done.name) == key.0 and done.household == key.1 and done.born == key.2
      }
    }

    invariant are_matched(old unmatched, unmatched, rows[..index], remaining)

    if not seen.add((unicode.name_key(row.name), row.household, row.born)) { continue }
    prove every done in rows[..index] { not is_same_person(done, row) }
    if take_match(edit unmatched, row, :same) is none { remaining.push(row) }
  }

  remaining
}

// Takes out the first listed who has the row's name and household, and a year that fits.
fn take_match(edit people: Map<PersonId, Person>, row: Person, years: Years) -> PersonId? {
  claim if result is some(id) {
    (old people).has(id) and fits((old people)[id], row, years)
  } else {
    every _, person in old people { not fits(person, row, years) }
  }

  claim every id: PersonId {
    people.get(id) == if result == id { none } else { (old people).get(id) }
  }

  id = try first_match(people, row, years)
  people.retain((other, _) => other != id)
  id
}

fn first_match(people: Map<PersonId, Person>, row: Person, years: Years) -> PersonId? {
  claim if result is some(id) {
    people.has(id) and fits(people[id], row, years)
  } else {
    every _, person in people { not fits(person, row, years) }
  }

  for id, person in people {
    year_fits = match years {
      :same => person.born == row.born
      :one_missing => person.born is none or row.born is none
    }

    if person.household == row.household and year_fits and is_same_name(person.name, row.name) {
      return id
    }
  }

  none
}

fn link_household(edit album: Album, row: Row) {
  claim keeps_known(old album.family, album.family) and same_but_for_households(old album, album)
  claim keeps_names(old album.family.households, album.family.households)
  claim if succeeds { row.is_linked(album.family.households) }
  claim if row.is_linked(old album.family.households) { identical(album, old album) }

  if row.cell("descends from").is_empty() { return }
  id = household_in(edit album, row, "household")
  parent = household_in(edit album, row, "descends from")
  if album.family.households.get(id)?.parent is some(given) and given != parent {
    (name, first, second) =
      (row.cell("household"), album.family.household_name(given), row.cell("descends from"))
    fail row.problem(
      "{name} already descends from {first}, so it can't descend from {second}. Two households need different names."
    )
  }

  if not album.family.can_descend_from(id, parent) {
    fail row.problem("{row.cell("household")} would descend from itself.")
  }

  if album.family.households[id].parent == parent { return }
  spec unlinked = album.family.households
  album.put_household(id, Household { name: album.family.household_name(id), parent })
  proof names_are_kept(unlinked, album.family.households, id)
}

spec fn is_same_photo(a: Photo, b: Photo) -> Bool {
  a.caption == b.caption and a.taken == b.taken and a.people == b.people
}

spec fn is_from(listed: Photo, family: Family, rows: [Row]) -> Bool {
  any row in rows {
    photo_in(family, row) returns photo and is_same_photo(listed, photo)
  }
}

// Each row's photo is listed, with its caption, date and people.
spec fn has_photos(album: Album, rows: [Row]) -> Bool {
  every row in rows {
    photo_in(album.family, row) returns photo
      and any _, listed in album.photos { is_same_photo(listed, photo) }
  }
}

// A photo that was listed before this sheet, with the same people and date, isn't added again.
fn add_photos(edit album: Album, rows: [Row], before: Album) {
  proved require identical(album, before)
  claim identical(album.family, before.family) and identical(album.reel, before.reel)
  claim every id, listed in before.photos { album.photos.get(id) == listed }
  claim succeeds == every row in rows { is_sound_photo(before.family, row) }
  claim if succeeds { has_photos(album, rows) }
  claim every id, listed in album.photos {
    before.photos.has(id) or is_from(listed, before.family, rows)
  }

  claim if has_photos(before, rows) { succeeds and identical(album, before) }

  for index, row in rows {
    invariant identical(album.family, before.family) and identical(album.reel, before.reel)
    invariant every id, listed in before.photos { identical(album.photos.get(id), some(listed)) }
    invariant every id, listed in album.photos {
      before.photos.has(id) or is_from(listed, before.family, rows)
    }

    invariant has_photos(album, rows[..index])
    invariant if has_photos(before, rows) { identical(album, before) }

    photo = photo_in(album.family, row)
    is_listed = before.photos.any(
      (_, other) => other.caption == photo.caption
        and other.taken == photo.taken
        and other.people == photo.people
    )
    if is_listed { continue }
    id = unused_id(album.photos)
    spec earlier = album
    spec added = photo
    album.put_photo(id, photo)
    prove every other, listed in earlier.photos { identical(album.photos.get(other), some(listed)) }
    prove is_same_photo(album.photos[id], added)
  }
}

// It has a caption, any date can be read, and each name means just one relative.
spec fn is_sound_photo(family: Family, row: Row) -> Bool {
  not row.cell("caption").is_empty()
    and (row.cell("date").is_empty() or Taken.read(row.cell("date")) is not none)
    and every name in naming.names_in(family, row.cell("people")) {
      naming.people_called(family, name).size == 1
    }
}

fn photo_in(family: Family, row: Row) -> Photo {
  claim succeeds == is_sound_photo(family, row)
  claim if succeeds {
    result.caption == row.cell("caption") and result.taken == Taken.read(row.cell("date"))
  }

  claim if succeeds {
    every person in result.people { family.people.has(person) }
  }

  claim if succeeds {
    every person: PersonId {
      result.people.has(person) == any name in naming.names_in(family, row.cell("people")) {
        naming.people_called(family, name) == [person]
      }
    }
  }

  if row.cell("caption").is_empty() { fail row.problem("a photo needs a caption.") }
  var photo = Photo { caption: row.cell("caption"), taken: Taken.read(row.cell("date")) }
  if photo.taken is none and not row.cell("date").is_empty() {
    fail row.problem("write the date as 1962, 1962-07 or 1962-07-04.")
  }

  names = naming.names_in(family, row.cell("people"))
  for index, name in names {
    invariant every person: PersonId {
      photo.people.has(person)
        == any done in names[..index] { naming.people_called(family, done) == [person] }
    }

    photo.people.add(person_named(family, name, row))
  }

  photo
}

fn person_named(family: Family, name: Str, row: Row) -> PersonId {
  claim succeeds == (naming.people_called(family, name).size == 1)
  claim if succeeds { naming.people_called(family, name) == [result] }

  match naming.people_called(family, name) {
    [id] => id
    [] => fail row.problem("nobody in the family is called {name}.")
    several => fail row.problem("{name} could be several people. {advice_for(family, several)}")
  }
}

fn advice_for(family: Family, namesakes: [PersonId]) -> Text {
  remedy = "different names or years under Family."
  spellings = namesakes.filter_map(id => naming.spelling_of(family, id))
  example = spellings.first() else return "Give them {remedy}"
  separators = if example.has(',') or example.has(';') {
    ", with semicolons between names"
  } else {
    ""
  }

  advice = "Write it like “{example}”{separators}."
  if spellings.size == namesakes.size { return advice }
  "{advice} Some of them can't be told apart until you give them {remedy}"
}
