// Repeated names, as the organizer meets them on the page.
import random
import test_tabs { BrowserTab, css, open_tab, role }
import ./page_helpers {
  Sheet, change_tempo, column, download_cut_list, follow, import_sheet, open_album, open_new_show,
  saved_album, small_album, text_of,
}
import ./rules/family { Household, Person, Year }
import ./rules/helpers { Birth, Called, Housed, Mark, Namesake, album_among, album_of, album_with }

with test_tabs

// Returns the refusal, if there is one. The rows have " / " between their cells.
fn import_rows(tab: BrowserTab, sheet: Sheet, rows: [Text]) -> Text? {
  import_sheet(tab, sheet, rows.join("\n").replace(" / ", "\t"))
  refusal = try tab.texts(css("form .alert")).first()
  tab.click("Cancel")
  refusal
}

fn import_relatives(tab: BrowserTab, rows: [Text]) -> Text? {
  import_rows(tab, :relatives, ["Name / Household / Descends from / Born"] + rows)
}

fn import_photos(tab: BrowserTab, rows: [Text]) -> Text? {
  import_rows(tab, :photos, ["Caption / People"] + rows)
}

// The name and year of birth of each member of the only household, as their forms give them.
fn relatives(tab: BrowserTab) -> List<Text> {
  tab.click("Family")
  var found = List<Text>()
  for position in 1..=tab.count(css(".members button")) {
    tab.click(css(".members button:nth-child({position})"))
    found.push("{tab.value("Name")} / {tab.value("Year of birth")}")
    tab.click("Cancel")
  }

  found
}

// Those who are chosen under "Who's in it".
fn people_in(tab: BrowserTab, caption: Str) -> List<Text> {
  tab.click("Photos")
  tab.click("Edit {caption}")
  chosen =
    tab.texts(css("form [class*=chip]")).filter_map(chip => Text(try chip.strip_suffix(" ×")))
  tab.click("Cancel")
  chosen
}

fn add_household(tab: BrowserTab, name: Str, people: Str = "") {
  tab.click("Family")
  tab.click("Add a household")
  tab.type("Household's name", name)
  tab.type(css("form textarea"), people)
  tab.click("Save")
}

test "a sheet can't give a household a second parent, though its form can move it" {
  tab = open_new_show()
  first_rows: List<Text> = ["Ann Lee / Ann's", "Bob Lee / Bob's", "Cy Lee / The Lees / Ann's"]
  clash = "The Lees already descends from Ann's, so it can't descend from Bob's. Two households need different names."
  expect import_relatives(tab, first_rows + ["Di Lee / The Lees / Bob's"]) == "Row 5: {clash}"
  expect text_of(tab, ".headcount") == "0 relatives in 0 households"

  expect import_relatives(tab, first_rows + ["Di Lee / The Lees / "]) is none
  expect import_relatives(tab, ["Eve Lee / The Lees / Bob's"]) == "Row 2: {clash}"
  expect text_of(tab, ".headcount") == "4 relatives in 3 households"
  expect text_of(tab, ".household hgroup p") == "From Ann's"

  tab.click("Edit The Lees")
  tab.type("Descends from", "Bob's")
  tab.click("Save")
  expect text_of(tab, ".household hgroup p") == "From Bob's"
}

test "a row can't name a household when the family has two of that name" {
  tab = open_new_show()
  add_household(tab, "The Lees")
  add_household(tab, "The Lees")
  refusal =
    "Row 2: more than one household is called The Lees. Give them different names under Family."
  expect import_relatives(tab, ["Cy Lee / The Lees"]) == refusal
  expect import_relatives(tab, ["Cy Lee / York / The Lees"]) == refusal
  expect text_of(tab, ".headcount") == "0 relatives in 2 households"
}

const york = "Tom Lee 1950\nTom Lee, Jr. 1980\nAnn Lee, 1952"

test "each line under People to add is one person" {
  tab = open_new_show()
  add_household(tab, "York", people: york)
  expect relatives(tab) == ["Tom Lee / 1950", "Tom Lee, Jr. / 1980", "Ann Lee / 1952"]
}

test "a photo sheet can name someone whose name has a comma" {
  tab = open_new_show()
  add_household(tab, "York", people: york)
  expect import_photos(tab, ["Picnic / Tom Lee, Jr.; Ann Lee", "Barn / Tom Lee, Ann Lee"]) is none
  expect people_in(tab, "Picnic") == ["Tom Lee, Jr.", "Ann Lee"]
  expect people_in(tab, "Barn") == ["Tom Lee", "Ann Lee"]
}

const johns: List<Text> = ["John Lee / Leeds /  / 1950", "John Lee / Leeds /  / 1980"]

// The years of birth of those in the photo, as the saved album has them.
fn years_in(tab: BrowserTab, caption: Str) -> List<Int?> {
  album = saved_album(tab)
  photo = album.photos.values().first_where(it => it.caption == caption) else return []
  photo.people.map(id => album.family.people[id].born)
}

test "a photo sheet tells a father from his son by the year of birth" {
  tab = open_new_show()
  expect import_relatives(tab, johns) is none
  expect import_photos(tab, ["Barn / John Lee (Leeds)"])
    == "Row 2: John Lee (Leeds) could be several people. Write it like “John Lee (1950)”."
  expect import_photos(tab, ["Barn / John Lee (1981)"])
    == "Row 2: nobody in the family is called John Lee (1981)."

  expect import_photos(tab, [
    "Barn / John Lee (1950)",
    "Lake / John Lee (1980)",
    "Fair / John Lee (Leeds, 1980)",
  ]) is none
  expect years_in(tab, "Barn") == [some(1950)]
  expect years_in(tab, "Lake") == [some(1980)] and years_in(tab, "Fair") == [some(1980)]
}

test "Who's in it and the search give namesakes their years" {
  tab = open_new_show()
  expect import_relatives(tab, johns + ["John Lee / York /  / 1990"]) is none
  offered: List<Text> = ["John Lee (1950) Leeds", "John Lee (1980) Leeds", "John Lee York"]
  tab.type("Find a household or a relative", "john")
  expect tab.texts(css("[role=option]")) == offered
  follow(tab, "John Lee (1980)")
  expect text_of(tab, ".followed") == "John Lee (1980): not on any slide"

  tab.click("Photos")
  tab.click("List a photo")
  tab.type("Caption", "Lake")
  tab.type("Who's in it", "john")
  expect tab.texts(css("[role=option]")) == offered
  tab.type("Who's in it", "1980")
  tab.click(role(:option, "John Lee (1980) Leeds"))
  tab.click("Save")
  expect people_in(tab, "Lake") == ["John Lee (1980)"] and years_in(tab, "Lake") == [some(1980)]
}

test "the lists under Swaps give whole names where first names would read the same" {
  tab = open_new_show()
  add_household(tab, "York", people: york)
  tab.click("Swaps")
  expect text_of(tab, ".roll.unphotographed li") == "York: Tom Lee; Tom Lee, Jr.; Ann"

  expect import_photos(tab, [
    "Picnic / Tom Lee, Jr.; Ann Lee",
    "Barn / Tom Lee, Ann Lee",
    "Fair / Tom Lee, Jr.; Tom Lee; Ann",
  ]) is none
  tab.click("Swaps")
  expect tab.texts(css(".effects strong")) == [
    "Brings in Tom Lee, Jr.; Tom Lee and Ann",
    "Brings in Tom Lee, Jr. and Ann",
    "Brings in Tom Lee and Ann",
  ]
}

test "namesakes have their years even when they're in different lists under Swaps" {
  tab = open_new_show()
  expect import_relatives(tab, johns + ["John Lee / York /  / 1990"]) is none
  expect import_photos(tab, ["Lake / John Lee (1980)"]) is none
  tab.click("Swaps")
  expect text_of(tab, ".roll.left_out li") == "Leeds: John Lee (1980)"
  expect text_of(tab, ".roll.unphotographed li") == "Leeds: John Lee (1950) | York: John"
  expect text_of(tab, ".effects strong") == "Brings in John Lee (1980)"
}

test "wherever a list would repeat a name, those people get their whole names" {
  names: List<Text> = ["Di Lee", "Al Lee", "Di Ward", "Ed Ward", "Flo Lee"]
  tab = open_album(album_among(names, [[0, 2, 4], [1], [0, 2, 3]], [3, 1]))
  expect text_of(tab, ".screen .names") == "Di Lee, Di Ward and Flo"
  tab.click("Photos")
  expect column(tab, 3) == ["Di Lee, Di Ward and Flo", "Al", "Di Lee, Di Ward and Ed"]
  tab.click("Take this slide out")
  expect tab.is_visible("That was the only slide with Di Lee, Di Ward and Flo.")
}

test "a list gives years or households to those whose whole names read the same" {
  var album = album_of(5, [[0, 1, 2, 3, 4]], [8])
  for id, (name, born) in [
    ("Jo Lee", 1950),
    ("Jo Lee", 1980),
    ("Di Lee", 1960),
    ("Di Ward", 1960),
    ("Di Lee", 1960),
  ] {
    album.put_person(id, Person { name, household: id / 2, born: Year.of(born) })
  }

  names: List<Text> = [
    "Jo Lee (1950)", "Jo Lee (1980)", "Di Lee (House 1)", "Di Ward", "Di Lee (House 2)",
  ]
  in_words = "{names[..4].join(", ")} and {names[4]}"
  tab = open_album(album)
  expect text_of(tab, ".screen .names") == in_words and people_in(tab, "Photo 0") == names
  expect download_cut_list(tab)[0][6] == names.join("; ")

  // These two say whose household each is in.
  tab.click("Screen time")
  expect column(tab, 1) == [names[0], names[1], "Di Lee", "Di Ward", "Di Lee"]
  tab.click("Family")
  expect tab.texts(css(".members button")) == [names[0], names[1], "Di Lee", "Di Ward", "Di Lee"]

  change_tempo(tab, 120)
  expect tab.is_visible("That leaves only a glimpse of {in_words}.")
  for step in ["Take this slide out", "Swaps"] { tab.click(step) }
  expect text_of(tab, ".effects strong") == "Brings in {in_words}"
}

test "each place has its own wording for the same two people" {
  var album = album_of(4, [[0, 3], [2]], [4, 4])
  for id, name in ["Leeds", "York"] { album.put_household(id, Household { name }) }
  album.put_person(0, Person { name: "Tom Lee", household: 0, born: 1950 })
  album.put_person(1, Person { name: "Tom Lee", household: 0, born: 1980 })
  album.put_person(2, Person { name: "Sue Lee", household: 0 })
  album.put_person(3, Person { name: "Sue Ward", household: 1 })
  tab = open_album(album)
  expect text_of(tab, ".screen .names") == "Tom and Sue"
  expect download_cut_list(tab)[0][6] == "Tom Lee; Sue Ward"
  expect people_in(tab, "Photo 0") == ["Tom Lee (1950)", "Sue Ward"]
  change_tempo(tab, 240)
  expect tab.is_visible("That leaves only a glimpse of Tom Lee (1950) and Sue Ward.")

  for step in ["Undo", "Take this slide out", "Swaps"] { tab.click(step) }
  expect tab.is_visible("That was the only slide with Tom and Sue.")
  expect text_of(tab, ".roll.left_out li") == "Leeds: Tom Lee (1950) | York: Sue"
}

test "a suggestion tells someone from a relative who isn't in it" {
  (other, born, tom) = each(
    ("Tim Ward", 1980, "Tom"),
    ("Tom Ward", 1980, "Tom Lee"),
    ("Tom Lee", 1980, "Tom Lee (1950)"),
    ("Tom Lee", 1950, "Tom Lee (House 0)"),
  )

  var album = album_of(4, [[3], [3], [0, 1]], [4, 4])
  album.put_person(0, Person { name: "Tom Lee", household: 0, born: 1950 })
  album.put_person(1, Person { name: "Di Lee", household: 0 })
  album.put_person(2, Person { name: other, household: 1, born: Year.of(born) })
  expect text_of(open_album(album), ".effects strong") == "Brings in {tom} and Di"
}

test "a suggestion gives whole names to those who gain or lose a good look too" {
  var album = small_album()
  album.set_pinned(0, true)
  album.put_person(6, Person { name: "Cy Ward", household: 2 })
  album.put_person(7, Person { name: "bob Ward", household: 2 })
  tab = open_album(album)
  expect text_of(tab, ".effects .lifts") == "A good look at Cy Lee"
  expect text_of(tab, ".effects .dims") == "Leaves only a glimpse of Bob Lee"
  expect text_of(tab, ".roll.glimpsed li") == "Leeds: Cy, Di"
}

// The shortest of these that no housemate shares, or else the last.
fn shortest_name(people: [Namesake], person: Namesake, forms: [Form]) -> Text {
  housemates = people.filter(other => other.housed == person.housed)
  form = forms.first_where(
    it => housemates.count(other => it.name_for(other).equals_no_case_ascii(it.name_for(person)))
      == 1
  )
  (form else :dated).name_for(person)
}

type Form = first | whole | dated

fn Form.name_for(self, person: Namesake) -> Text {
  name = person.called.spelling
  match self {
    :first => name.cut(' ').0
    :whole => name
    :dated => "{name} ({person.birth.year else return name})"
  }
}

test "each place says just enough to tell housemates apart" {
  set_time_limit(2m)
  var dice = random.new(each(0..20))
  people = List.filled_by(11, _ => Namesake {
    called: Called.all[dice.below(Called.all.size)],
    housed: Housed.all[dice.below(Housed.all.size)],
    birth: Birth.all[dice.below(Birth.all.size)],
  })

  tab = open_album(album_with(people))
  rolls = Housed.all.filter_map(home => {
    names =
      people.filter(it => it.housed == home).map(it => shortest_name(people, it, [:first, :whole]))
    if names.is_empty() { return none }
    "{home.spelling}: {names.join(if names.any(name => name.has(',')) { "; " } else { ", " })}"
  })

  expect tab.texts(css(".roll.unphotographed li")) == rolls

  // Everyone's name has an n, and so does one household's.
  offered = people.map(it => "{shortest_name(people, it, [:whole])} {it.housed.spelling}")
  tab.type("Find a household or a relative", "n")
  expect tab.texts(css("[role=option]")) == ["Tom; June (UK)"] + offered
  tab.press("escape")
  tab.click("Photos")
  tab.click("List a photo")
  tab.type("Who's in it", "n")
  expect tab.texts(css("[role=option]")) == offered
}

fn expect_no_change(tab: BrowserTab, rows: [Text]) {
  before = tab.stored(:unsent, "album")
  expect import_relatives(tab, rows) is none
  expect tab.stored(:unsent, "album") == before
  expect tab.is_visible("No new relatives or photos were in it.")
}

test "a sheet that's pasted again with years fills them in, and doubles nobody" {
  tab = open_new_show()
  undated: List<Text> = ["Ann Lee / Leeds", "Bob Lee / Leeds"]
  expect import_relatives(tab, undated) is none
  expect import_photos(tab, ["Picnic / Ann"]) is none
  expect import_relatives(tab, ["Ann Lee / Leeds /  / 1950", "Bob Lee / Leeds /  / 1952"]) is none
  expect relatives(tab) == ["Ann Lee / 1950", "Bob Lee / 1952"]
  expect tab.is_visible("Filled in 2 years of birth.")
  expect people_in(tab, "Picnic") == ["Ann Lee"]
  expect_no_change(tab, undated)
}

test "the first row that could be someone without a year is them" {
  tab = open_new_show()
  expect import_relatives(tab, ["John Lee / Leeds"]) is none
  expect import_photos(tab, ["Barn / John"]) is none
  expect import_relatives(tab, johns) is none
  expect relatives(tab) == ["John Lee / 1950", "John Lee / 1980"]
  expect tab.is_visible("Added 1 relative. Filled in 1 year of birth.")
  expect years_in(tab, "Barn") == [some(1950)]
}

test "a row that matches exactly comes before an earlier one that would fill in a year" {
  tab = open_new_show()
  expect import_relatives(tab, ["John Lee / Leeds"]) is none
  both: List<Text> = ["John Lee / Leeds /  / 1980", "John Lee / Leeds"]
  expect import_relatives(tab, both) is none
  expect relatives(tab) == ["John Lee / ", "John Lee / 1980"]
  expect_no_change(tab, both)
}

test "other spaces and curly apostrophes double nobody, and nothing else is forgiven" {
  tab = open_new_show()
  expect import_relatives(tab, ["Ann Lee / Leeds /  / 1950", "Bob O'Neil / Ann's /  / 1952"])
    is none
  expect_no_change(tab, [
    "Ann\u{a0}Lee / Leeds /  / 1950",
    "Ann  Lee / Leeds /  / 1950",
    "Bob O’Neil / Ann’s /  / 1952",
  ])
  expect text_of(tab, ".headcount") == "2 relatives in 2 households"

  expect import_photos(tab, ["Picnic / Ann\u{a0}Lee; Bob O’Neil (Ann’s)"]) is none
  expect people_in(tab, "Picnic") == ["Ann Lee", "Bob O'Neil"]
  for name in ["AnnLee", "Bob ONeil"] {
    expect import_photos(tab, ["Barn / {name}"]) == "Row 2: nobody in the family is called {name}."
  }
}

test "a first name ends at any space, and a nickname's quotes may be curly" {
  tab = open_new_show()
  expect import_relatives(tab, ["Cy\u{a0}Lee / Leeds", `Robert "Bud" Lee / Leeds`]) is none
  tab.click("Swaps")
  expect text_of(tab, ".roll.unphotographed li") == "Leeds: Cy, Robert"

  expect import_photos(tab, ["Barn / Cy", "Lake / Cy Lee", "Fair / Robert “Bud” Lee"]) is none
  expect column(tab, 3) == ["Cy", "Cy", "Robert"]
}

test "two saved names that look the same are namesakes, and neither is rewritten" {
  var saved = album_of(2, [[0], [1]], [4])
  saved.put_household(0, Household { name: "Leeds" })
  saved.put_person(0, Person { name: "Ann Lee", household: 0, born: 1950 })
  saved.put_person(1, Person { name: "Ann\u{a0}Lee", household: 0, born: 1980 })
  tab = open_album(saved)
  expect people_in(tab, "Photo 0") == ["Ann Lee (1950)"]
  expect people_in(tab, "Photo 1").map(name => name.replace("\u{a0}", " ")) == ["Ann Lee (1980)"]

  expect import_photos(tab, ["Barn / Ann Lee"])
    == "Row 2: Ann Lee could be several people. Write it like “Ann Lee (1950)”."
  expect import_photos(tab, ["Barn / Ann Lee (1950)", "Lake / Ann Lee (1980)"]) is none
  expect years_in(tab, "Barn") == [some(1950)] and years_in(tab, "Lake") == [some(1980)]
  expect saved_album(tab).family == saved.family
}

test "each search finds every spelling of a name, and gives those housemates their years" {
  set_time_limit(2m)
  meaning = each(" ", "'", `"`)
  marks = Mark.all.filter(mark => mark.counts_as == meaning)
  var saved = album_of(0, [], [])
  saved.put_household(0, Household { name: "Leeds" })
  for id, mark in marks {
    saved.put_person(id, Person {
      name: mark.between("Ann", "Lee"),
      household: 0,
      born: Year.of(1950 + id),
    })
  }

  saved.put_person(marks.size, Person { name: "Anna Ray", household: 0 })
  tab = open_album(saved)
  years = List.filled_by(marks.size, id => "{1950 + id}) Leeds")
  for search in ["Find a household or a relative", "Who's in it"] {
    if search == "Who's in it" {
      for step in ["Photos", "List a photo"] { tab.click(step) }
    }

    for typed in marks.flat_map(mark => [mark.between("Ann", "Lee"), mark.between("Ann", "")]) {
      tab.type(search, typed)
      expect tab.texts(css("[role=option]")).map(option => Text(option.cut('(').1 else "")) == years
    }

    tab.press("escape")
  }
}

test "400 relatives who share 40 names are imported twice, and named in 500 photos" {
  set_time_limit(4m)
  tab = open_new_show()
  everyone = List.filled_by(400, n => "Kin{n / 2 % 40} Lee / House {n / 4}")
  dated = List.filled_by(400, n => "{everyone[n]} /  / {1500 + n}")
  expect import_relatives(tab, everyone) is none
  expect import_relatives(tab, dated) is none
  expect tab.is_visible("Added 200 relatives. Filled in 200 years of birth.")

  photos = List.filled_by(500, n => {
    people = List.filled_by(4, place => (n + place) % 400)
    names = people.map(it => "Kin{it / 2 % 40} Lee (House {it / 4}, {1500 + it})")
    "Photo {n} / {names.join("; ")}"
  })

  expect import_photos(tab, photos) is none
  expect years_in(tab, "Photo 399") == [some(1899), some(1500), some(1501), some(1502)]
  tab.click("Swaps")
  expect tab.texts(css(".roll .count")) == ["400", "0", "0"]
}
