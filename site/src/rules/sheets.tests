import ./helpers { Birth, Called, Mark, Namesake, Namesakes, album_with, music_of }

const relatives = """
  Name,Household,Descends from,Born
  Ann Lee,Leeds,Elders,1980
  Ann Lee,York,Elders,

  Bob Lee,elders,,1950
  """

fn with_relatives() -> Album {
  var album = Album("Test", music_of(8))
  add_sheet(edit album, relatives)
  album
}

fn refusal_of(text: Str) -> Text {
  var album = with_relatives()
  add_sheet(edit album, text) catch problem { return problem.message }
  "It was accepted."
}

test "relatives are put in households, which may be listed after their children" {
  family = with_relatives().family
  expect family.households.values().map(it => (it.name, it.parent))
    == [("Leeds", some(3)), ("York", some(3)), ("elders", none)]
  expect family.people.values().map(it => (it.household, it.born))
    == [(1, some(1980)), (2, none), (3, some(1950))]
}

test "people are found by whole name, by first name or with their household" {
  var album = with_relatives()
  add_sheet(
    edit album,
    "Caption\tDate\tPeople\r\nPicnic\t1999-06\tbob, Ann Lee (York); Bob Lee\r\nBarn\t\t",
  )
  expect album.photos.values().map(it => (it.caption, it.date_in_words(), it.people.keys()))
    == [("Picnic", "June 1999", [3, 2]), ("Barn", "Undated", [])]
}

test "adding the same sheets twice adds nothing the second time" {
  var album = with_relatives()
  photos = "Caption,People\nPicnic,Bob\nPicnic,Bob"
  add_sheet(edit album, photos)
  once = copy album
  add_sheet(edit album, relatives)
  add_sheet(edit album, photos)
  expect album == once and album.photos.size == 2
}

test "a bad row is named, with what's wrong in it" {
  expect refusal_of("Caption,People\nA,Bob\n\nB,Zed")
    == "Row 4: nobody in the family is called Zed."
  expect refusal_of("Caption,People\nA,Ann")
    == "Row 2: Ann could be several people. Write it like “Ann Lee (Leeds)”."
  expect refusal_of("Caption,People\nA,Bob,Ann") == "Row 2: there are more cells than headings."
  expect refusal_of("Caption,Date,People\nA,May,")
    == "Row 2: write the date as 1962, 1962-07 or 1962-07-04."
  expect refusal_of("Name,Household,Born\nCy,York,80") == "Row 2: “80” isn't a year."
  expect refusal_of("Name,Household\nCy,") == "Row 2: a relative needs a name and a household."
  expect refusal_of("Name,Household,Descends from\nCy,Elders,York")
    == "Row 2: Elders would descend from itself."
  expect refusal_of("").starts_with("The first row needs the headings")
}

test "any text is either added or refused" (text: Text) {
  _ = refusal_of("Name,Household,Descends from,Born\n{text}")
  _ = refusal_of("Caption,Date,People\n{text}")
}

// With so few names, the rows often meet.
type Home = leeds | york | hull
data Link { home: Home, parent: Home? }
type Homes = List<Home> where it.size <= 3
type Links = List<Link> where it.size <= 3

// Whether one family could have all these links, with one parent each and no circle.
fn are_possible(links: [Link]) -> Bool {
  var parents = Map<Home, Home>()
  for link in links {
    parent = link.parent else continue
    if parents.get_or_insert(link.home, parent) != parent { return false }
  }

  Home.all.all(home => {
    var above = home
    for _ in Home.all { above = parents.get(above) else return true }
    false
  })
}

test "sheets are accepted just when each name is one household, and all that they say comes true" (
  homes: Homes,
  first: Links,
  second: Links,
) {
  var album = Album("Test", music_of(8)), accepted = List<Link>()
  for id, home in homes { album.put_household(id, Household { name: home.name }) }

  for links in [first, second] {
    rows = links.map(link => "\nAnn,{link.home.name},{link.parent?.name.upper_ascii() else ""}")
    sheet = "Name,Household,Descends from{rows.join("")}"
    named = links.map(link => link.home) + links.filter_map(link => link.parent)
    is_clear = named.all(name => homes.count(home => home == name) <= 1)
    if not (is_clear and are_possible(accepted + links)) {
      expect add_sheet(edit album, sheet) fails SheetProblem { .. }
      continue
    }

    add_sheet(edit album, sheet)
    accepted.extend(links)
    family = album.family
    drawn = family.households.keys().filter_map(id => {
      parent = try family.parent_of(id)
      (family.household_name(id).lower_ascii(), family.household_name(parent).lower_ascii())
    })

    said = accepted.filter_map(link => (Text(link.home.name), Text((try link.parent).name)))
    expect Set.of(drawn) == Set.of(said)
  }
}

// Names with every mark that means something in a sheet, and names that are parts of those.
table Punctuated | spelling: Str {
  father         | "Tom Lee"
  son            | "Tom Lee, Jr."
  suffix         | "Jr."
  inverted       | "Lee, Ann"
  semicolon      | "Tom Lee; Sr."
  bracketed      | "Ann (Nan, Gran)"
  unclosed       | "Bo :("
}

fn photo_sheet(people: Str) -> Text { "Caption\tPeople\nPicnic\t{people}" }

test "whole names with semicolons between them are those people, however they're punctuated" (
  pictured: List<Punctuated>,
) {
  var album = Album("Test", music_of(8))
  album.put_household(0, Household { name: "York" })
  for name in Punctuated.all {
    album.put_person(Int(name), Person { name: name.spelling, household: 0 })
  }

  add_sheet(edit album, photo_sheet(pictured.map(name => name.spelling).join("; ")))
  expect album.people_in(1) == Set.of(pictured.map(name => Int(name)))
}

// Who's in a photo that's listed with this text. It fails if the sheet is refused.
fn pictured_by(take album: Album, people: Str) -> List<PersonId> {
  add_sheet(edit album, photo_sheet(people))
  album.people_in(1).keys()
}

fn spellings(person: Namesake) -> List<Text> {
  (name, home) = (person.called.spelling, person.housed.spelling)
  plain: List<Text> = [name, name.cut(' ').0, "{name} ({home})", "{name}({home})"]
  year = person.birth.year else return plain
  plain + ["{name} ({year})", "{name} ({home}, {year})", "{name} ({home},{year})"]
}

fn is_distinct(people: [Namesake], person: Namesake) -> Bool {
  people.count(
    other => other.called.spelling.equals_no_case_ascii(person.called.spelling)
      and other.housed.spelling == person.housed.spelling
      and (person.birth == :unknown or other.birth == person.birth)
  ) == 1
}

fn expect_nameable(people: [Namesake]) {
  album = album_with(people)
  for id, person in people {
    var is_named = false
    for spelling in spellings(person) {
      found = pictured_by(album, spelling) catch refusal {
        if refusal.message.cut_text("“").1?.cut_text("”").0 is some(suggested) {
          expect pictured_by(album, suggested).size == 1
        } else {
          expect refusal.message.ends_with("different names or years under Family.")
        }

        continue
      }

      expect found.size == 1
      expect spellings(people[found[0]]).any(it => it.equals_no_case_ascii(spelling))
      if found == [id] { is_named = true }
    }

    expect is_named == is_distinct(people, person)
  }
}

test "whoever differs from the rest can be named, nobody else is guessed, and advice works" (
  people: Namesakes,
) {
  expect_nameable(people)
}

fn in_leeds(called: Called, birth: Birth) -> Namesake { Namesake { called, housed: :leeds, birth } }

test "someone can be named even if their usual spelling is another's name or household" {
  expect_nameable([
    in_leeds(:plain, :unknown),
    in_leeds(:like_household, :unknown),
    Namesake { called: :plain, housed: :punctuated, birth: :unknown },
  ])
  expect_nameable([
    in_leeds(:plain, :late),
    in_leeds(:plain, :early),
    in_leeds(:like_year, :unknown),
    Namesake { called: :plain, housed: :like_both, birth: :unknown },
    Namesake { called: :plain, housed: :like_year, birth: :unknown },
  ])
}

fn advice_among(people: [Namesake], name: Str) -> Text {
  _ = pictured_by(album_with(people), name) catch refusal {
    return refusal.message.trim_prefix("Row 2: {name} could be several people. ")
  }

  "It was accepted."
}

test "a refusal says what to write, or what to change if nothing would work" {
  (unknown, son) = (in_leeds(:plain, :unknown), in_leeds(:plain, :late))
  expect advice_among([son, son], "John Lee (1980)")
    == "Give them different names or years under Family."
  expect advice_among([unknown, son], "John Lee (Leeds)")
    == "Write it like “John Lee (1980)”. Some of them can't be told apart until you give them different names or years under Family."
  expect advice_among([in_leeds(:comma, :early), in_leeds(:comma, :late)], "John Lee, Jr.")
    == "Write it like “John Lee, Jr. (1950)”, with semicolons between names."
}

test "commas separate names, except inside brackets" {
  album = album_with([in_leeds(:plain, :early), in_leeds(:plain, :late), in_leeds(:other, :late)])
  expect pictured_by(album, "Ann, john lee (leeds, 1980), John Lee (1950)") == [2, 1, 0]
  expect names_in(album.family, "Bo :(, Ann,;") == ["Bo :(", "Ann"]
  expect pictured_by(album, "John Lee (1980, 1980)") fails SheetProblem {
    message: "Row 2: nobody in the family is called John Lee (1980, 1980).",
  }
}

// Few enough that a row often matches someone.
data Listed { is_john: Bool, is_in_leeds: Bool, birth: Birth }
type Listing = List<Listed> where it.size <= 6

fn Listed.is_namesake_of(self, other: Listed) -> Bool {
  @is_john == other.is_john and @is_in_leeds == other.is_in_leeds
}

fn Listed.person(self) -> Person {
  Person {
    name: if @is_john { "John" } else { "Ann" },
    household: if @is_in_leeds { 1 } else { 2 },
    born: @birth.year,
  }
}

// README.md's rule, on plain lists.
fn after_import(before: [Listed], rows: [Listed]) -> List<Listed> {
  var after: List<Listed> = before
  var unmatched = List.filled_by(before.size, i => i)
  var remaining = List<Listed>()
  for index, row in rows {
    if rows[..index].has(row) { continue }
    if before.find(row) is some(same) {
      unmatched.retain(i => i != same)
    } else {
      remaining.push(row)
    }
  }

  for row in remaining {
    near = unmatched.first_where(
      i => before[i].is_namesake_of(row) and (row.birth == :unknown or before[i].birth == :unknown)
    ) else {
      after.push(row)
      continue
    }

    unmatched.retain(i => i != near)
    if row.birth != :unknown { after[near] = row }
  }

  after
}

fn in_capitals(person: Person) -> Person { Person { ..person, name: person.name.upper_ascii() } }

test "a sheet counts each relative once, and a second time changes nothing" (
  before: Listing,
  rows: Listing,
) {
  var album = Album("Test", music_of(8))
  album.put_household(1, Household { name: "Leeds" })
  album.put_household(2, Household { name: "York" })
  for id, listed in before { album.put_person(id, listed.person()) }

  var sheet = "Name,Household,Born"
  for index, row in rows {
    person = row.person()
    line = "{person.name},{album.family.household_name(person.household)},{person.born.map(year => "{year}") else ""}"
    sheet.add("\n{if index % 2 == 0 { line } else { line.upper_ascii() }}")
  }

  add_sheet(edit album, sheet)
  expect album.family.people.values().map(in_capitals)
    == after_import(before, rows).map(it => in_capitals(it.person()))

  once = copy album
  add_sheet(edit album, sheet)
  expect album == once
}

// The proofs begin once a sheet has been split into cells, so this is about the splitting.
table Captioned | spelling: Str {
  plain         | "Picnic"
  separators    | "Tea, cake; a nap"
  tab           | "Tea, cake; a\tnap"
  quoted        | `The "big" barn`
  two_lines     | "Front\nand back"
  accented      | "Zoë at Noël"
}

table Dated | spelling: Str {
  undated   | ""
  year      | "1962"
  day       | "1962-07-04"
}

table Separated | mark: Str {
  commas        | ","
  semicolons    | ";"
  tabs          | "\t"
}

data Pictured { caption: Captioned, date: Dated, has_ann: Bool, has_bob: Bool }
data Style { separated: Separated, first_column: u8, is_from_windows: Bool, quotes_all: Bool }

// As a spreadsheet would save them. On Windows, a file starts with a byte-order mark.
fn saved_in(style: Style, rows: [List<Text>]) -> Text {
  lines = rows.map(cells => {
    first = Int(style.first_column) % cells.size
    (cells[first..] + cells[..first])
      .map(cell => {
        needs_quotes = [style.separated.mark, `"`, "\n"].any(mark => cell.contains(mark))
        if style.quotes_all or needs_quotes { "\"{cell.replace(`"`, `""`)}\"" } else { cell }
      })
      .join(style.separated.mark)
  })

  if style.is_from_windows { "\u{feff}{lines.join("\r\n")}\r\n" } else { lines.join("\n") }
}

test "a sheet's photos are the same however a spreadsheet has saved it" (
  photos: List<Pictured>,
  style: Style,
) {
  var rows: List<List<Text>> = [["Caption", "Date", "People"]]
  var expected = List<Photo>()
  for it in photos {
    named = [(it.has_ann, 2, "Ann Lee (York)"), (it.has_bob, 3, "Bob")].filter(person => person.0)
    rows.push([it.caption.spelling, it.date.spelling, named.map(person => person.2).join("; ")])
    expected.push(Photo {
      caption: it.caption.spelling,
      taken: Taken.read(it.date.spelling),
      people: Set.of(named.map(person => person.1)),
    })
  }

  if style.separated == :tabs and photos.find_where(it => it.caption == :tab) is some(index) {
    expect refusal_of(saved_in(style, rows)) == "Row {index + 2}: {joins_cells}"
    return
  }

  var album = with_relatives()
  add_sheet(edit album, saved_in(style, rows))
  expect album.photos.values() == expected
}

test "a byte-order mark before a quoted heading is ignored" {
  expect refusal_of("\u{feff}\"Caption\"\t\"Date\"\t\"People\"\r\n") == "It was accepted."
}

test "a cell under a blank or a repeated heading isn't dropped" {
  expect refusal_of("Caption,People,,\nPicnic,Bob,Ann Lee (York),")
    == "Row 2: there are more cells than headings."
  expect refusal_of("Caption,People,People\nPicnic,Bob,Ann Lee (York)")
    == "Row 2: it has two cells under the heading “people”. Put them in one column."
}

test "pasted cells may have quotes of their own, which a spreadsheet doesn't escape" {
  var album = with_relatives()
  add_sheet(edit album, "Name\tHousehold\nRobert \"Bud\" Lee\tYork")
  captions: List<Text> = [`The "big" barn`, `A 12" trout`, `"Home" at last`]
  rows = captions.map(caption => "\n{caption}\tRobert \"Bud\" Lee")
  add_sheet(edit album, "Caption\tPeople{rows.join("")}")
  expect album.photos.values() == captions.map(caption => Photo { caption, people: Set.of([4]) })
}

test "a stray quote doesn't run two pasted rows together" {
  expect refusal_of("Caption\tPeople\n\"Home\tBob\nA 12\" trout\tBob") == "Row 2: {joins_cells}"
  expect refusal_of("Caption\tPeople\tNotes\nHome\tBob\t\"Hi\nThe pike, 30\"\t\t")
    == "Row 2: {joins_cells}"
  expect refusal_of("Caption\tPeople\nHome\t\"Bob\n \"\t \"") == "Row 2: {joins_cells}"
}

fn import_rows(edit album: Album, rows: [List<Text>]) {
  style = Style { separated: :commas, first_column: 0, is_from_windows: false, quotes_all: true }
  add_sheet(edit album, saved_in(style, rows))
}

test "every column of a sheet takes two spellings for one name just if they count as the same" {
  (saved, written) = (Mark.all[each(0..Mark.all.size)], Mark.all[each(0..Mark.all.size)])
  is_same = saved.counts_as == written.counts_as
  (ann, lees) = (saved.between("Ann", "Lee"), saved.between("The", "Lees"))
  (other_ann, other_lees) = (written.between("Ann", "Lee"), written.between("The", "Lees"))
  headings: List<Text> = ["Name", "Household", "Descends from", "Born"]
  first: List<Text> = [ann, lees, "", "1950"]
  var start = Album("Test", music_of(8))
  import_rows(edit start, [headings, first])

  rows: List<List<Text>> = [
    [other_ann, lees, "", "1950"],
    [other_ann, lees, "", ""],
    [ann, other_lees, "", "1950"],
  ]
  for row in rows {
    var album = copy start
    import_rows(edit album, [headings, row])
    expect (album == start) == is_same
  }

  var at_once = Album("Test", music_of(8))
  import_rows(edit at_once, [headings, first, rows[0], rows[2]])
  expect (at_once == start) == is_same

  var descended = copy start
  import_rows(edit descended, [headings, ["Bob", "York", other_lees, ""]])
  expect (descended.family.parent_of(2) == 1) == is_same

  for name in [
    other_ann,
    "{other_ann} (1950)",
    "{ann} ({other_lees})",
    "{ann} ({other_lees}, 1950)",
  ] {
    var album = copy start
    _ = import_rows(edit album, [["Caption", "People"], ["Picnic", name]]) catch _ {}
    expect album.people_in(1).has(1) == is_same
  }
}

const joins_cells = "a quote mark would join its cell to those after it. Close the quote in that cell, or take it out."

fn captions_from(text: Str) -> List<Text> {
  var album = with_relatives()
  add_sheet(edit album, text)
  album.photos.values().map(photo => photo.caption)
}

test "quotes may hold several lines, but not several pasted cells" {
  (headings, pike) = ("Caption\tDate\tPeople", "The pike, 30\"\t1963\tBob")
  expect refusal_of("{headings}\n\"Say cheese\t1962\tBob\n{pike}") == "Row 2: {joins_cells}"
  expect captions_from("{headings}\n\"Big Al\" at the lake\t1962\tBob\n{pike}")
    == [`"Big Al" at the lake`, `The pike, 30"`]
  for caption in ["Picnic\nby the lake", "Picnic\n", "\nPicnic"] {
    expect captions_from("{headings}\n\"{caption}\"\t1962\tBob") == [caption.trim()]
  }
}

// What may be typed in a cell. A spreadsheet copies each just as it is.
table Typed    | spelling: Str     | is_ditto: Bool | is_harmless: Bool {
  blank        | ""                | false          | true
  plain        | "Picnic"          | false          | true
  inches       | `The pike, 30"`   | false          | true
  nickname     | `"Big Al" at sea` | false          | true
  unclosed     | `"Say cheese`     | false          | false
  ditto        | `"`               | true           | false
  after_space  | ` "`              | true           | false
  before_space | `" `              | true           | false
  left_ditto   | "“"               | true           | false
  right_ditto  | "”"               | true           | false
}

data TypedRow { first: Typed, middle: Typed, last: Typed }
type TypedRows = List<TypedRow> where it.size <= 4

// Each cell that's read, with the number of its row.
fn cells_read(text: Str) -> List<(Int, Text)> {
  read_rows(text).1.flat_map(row => row.cells.values().map(cell => (row.number, cell)))
}

test "pasted cells are each read in their own row, or else the first row at fault is named" (
  rows: TypedRows,
  is_from_windows: Bool,
) {
  var text = "A\tB\tC", expected = List<(Int, Text)>(), fault: Int? = none
  for index, row in rows {
    cells = [row.first, row.middle, row.last]
    text.add(if is_from_windows { "\r\n" } else { "\n" })
    text.add(cells.map(cell => cell.spelling).join("\t"))
    for cell in cells {
      if cell != :blank { expected.push((index + 2, cell.spelling)) }
      if fault is none and not cell.is_harmless { fault = index + 2 }
    }
  }

  number = fault else {
    expect cells_read(text) == expected
    return
  }

  expect refusal_of(text).starts_with("Row {number}: ")
}

test "a ditto mark refuses a sheet at its row, in any column and however the sheet is written" {
  mark = each(`"`, `""""`, "“", "”", `"”"`)
  separator = Separated.all[each(0..Separated.all.size)].mark
  (column, count) = (each(0..3), each(1..=3))

  // The first row has two lines, so the rows aren't numbered as the lines are.
  var rows: List<List<Text>> = [["Name", "Household", "Address"], ["Al", "Hull", "\"1 Elm\nHull\""]]
  for name in ["Bo", "Cy", "Di"][..count] {
    var cells: List<Text> = [name, "Hull", "2 Oak"]
    cells[column] = mark
    rows.push(cells)
  }

  expect refusal_of(rows.map(cells => cells.join(separator)).join("\n"))
    .starts_with("Row 3: a cell has only a ditto mark.")
}

test "ditto marks that pair up across a row's end, or within a row, are refused too" {
  separator = Separated.all[each(0..Separated.all.size)].mark
  rows = each("Bo|Hull|\"\n\"|Hull|", "Bo|\"|\"", "Bo|Hull|\"\nCy|Hull|Plot 30\"")
  sheet = "Name|Household|Address\n{rows}".replace("|", separator)
  expect refusal_of(sheet.replace("\n", each("\n", "\r\n", "\r")))
    .starts_with("Row 2: a cell has only a ditto mark.")
}
