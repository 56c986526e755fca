import ./helpers { music_of }

const relatives = """
  Name,Household,Descends from,Born
  Ann Lee,Leeds,Elders,1980
  Ann Lee,York,Elders,

  Bob Lee,elders,,1950
  """

fn with_relatives() -> Album {
  var album = Album("Test", music_of(8))
  add_sheet(edit album, relatives)
  album
}

fn refusal_of(text: Str) -> Text {
  var album = with_relatives()
  add_sheet(edit album, text) catch problem { return problem.message }
  "It was accepted."
}

test "relatives are put in households, which may be listed after their children" {
  family = with_relatives().family
  expect family.households.values().map(it => (it.name, it.parent))
    == [("Leeds", some(3)), ("York", some(3)), ("elders", none)]
  expect family.people.values().map(it => (it.household, it.born))
    == [(1, some(1980)), (2, none), (3, some(1950))]
}

test "people are found by whole name, by first name or with their household" {
  var album = with_relatives()
  add_sheet(
    edit album,
    "Caption\tDate\tPeople\r\nPicnic\t1999-06\tbob, Ann Lee (York); Bob Lee\r\nBarn\t\t",
  )
  expect album.photos.values().map(it => (it.caption, it.date_in_words(), it.people.keys()))
    == [("Picnic", "June 1999", [3, 2]), ("Barn", "Undated", [])]
}

test "adding the same sheets twice adds nothing the second time" {
  var album = with_relatives()
  photos = "Caption,People\nPicnic,Bob\nPicnic,Bob"
  add_sheet(edit album, photos)
  once = copy album
  add_sheet(edit album, relatives)
  add_sheet(edit album, photos)
  expect album == once and album.photos.size == 2
}

test "a bad row is named, with what's wrong in it" {
  expect refusal_of("Caption,People\nA,Bob\n\nB,Zed")
    == "Row 4: nobody in the family is called Zed."
  expect refusal_of("Caption,People\nA,Ann")
    == "Row 2: Ann could be several people. Write it like “Ann Lee (Leeds)”."
  expect refusal_of("Caption,People\nA,Bob,Ann") == "Row 2: there are more cells than headings."
  expect refusal_of("Caption,Date,People\nA,May,")
    == "Row 2: write the date as 1962, 1962-07 or 1962-07-04."
  expect refusal_of("Name,Household,Born\nCy,York,80") == "Row 2: “80” isn't a year."
  expect refusal_of("Name,Household\nCy,") == "Row 2: a relative needs a name and a household."
  expect refusal_of("Name,Household,Descends from\nCy,Elders,York")
    == "Row 2: Elders would descend from itself."
  expect refusal_of("").starts_with("The first row needs the headings")
}

test "any text is either added or refused" (text: Text) {
  _ = refusal_of("Name,Household,Descends from,Born\n{text}")
  _ = refusal_of("Caption,Date,People\n{text}")
}
