// A sheet of relatives, and the households that it names.
part of sheets

// It's the only household of that name.
spec fn is_called(households: Map<HouseholdId, Household>, id: HouseholdId, name: Str) -> Bool {
  households.has(id) and every other, household in households {
    (key_of(household.name) == key_of(name)) == (other == id)
  }
}

spec fn home_called(households: Map<HouseholdId, Household>, name: Str) -> HouseholdId? {
  opaque

  claim if result is some(id) { households.has(id) }

  households.keys().first_where(id => is_called(households, id, name))
}

spec fn Row.year(self) -> Year? {
  number = @cell("born").to_int() else return none
  Year.of(number)
}

spec fn Row.home(self, households: Map<HouseholdId, Household>) -> HouseholdId? {
  home_called(households, @cell("household"))
}

spec fn Row.is_linked(self, households: Map<HouseholdId, Household>) -> Bool {
  if @cell("descends from").is_empty() { return true }
  id = @home(households) else return false
  parent = home_called(households, @cell("descends from")) else return false
  households[id].parent == parent
}

spec fn Row.has_home(self, households: Map<HouseholdId, Household>) -> Bool {
  @home(households) is not none
}

// It only means something if each row has a home.
spec fn people_listed(households: Map<HouseholdId, Household>, rows: [Row]) -> [Person] {
  rows.map(row => Person {
    name: row.cell("name"),
    household: row.home(households) else 0,
    born: row.year(),
  })
}

spec fn has_relatives(family: Family, rows: [Row]) -> Bool {
  listed = people_listed(family.households, rows)
  (every row in rows {
    row.has_home(family.households) and row.is_linked(family.households)
  }) and every person in listed { accounts_for(family.people, listed, person) }
}

fn add_households_and_relatives(edit album: Album, rows: [Row]) {
  claim keeps_known(old album.family, album.family)
  claim identical(album.photos, old album.photos) and identical(album.reel, old album.reel)
  claim if succeeds { has_relatives(album.family, rows) }
  claim if has_relatives(old album.family, rows) { identical(album, old album) }
  claim if succeeds {
    every id, person in album.family.people {
      old album.family.people.has(id) or people_listed(album.family.households, rows).has(person)
    }
  }

  relatives = relatives_in(edit album, rows)
  proof are_the_people_listed(album.family.households, rows, relatives)
  add_relatives(edit album, relatives)
  link_households(edit album, rows)
  proof are_the_people_listed(album.family.households, rows, relatives)
}

fn relatives_in(edit album: Album, rows: [Row]) -> List<Person> {
  claim keeps_known(old album.family, album.family)
  claim same_but_for_households(old album, album)
  claim if succeeds {
    result.size == rows.size
      and every i, row in rows { row.reads_as(album.family.households, result[i]) }
  }

  claim if every row in rows { row.has_home(old album.family.households) } {
    identical(album, old album)
  }

  var relatives = List<Person>()
  for index, row in rows {
    invariant keeps_known(old album.family, album.family)
      and same_but_for_households(old album, album)
    invariant relatives.size == index

    relatives.push(relative_in(edit album, row))
  }

  relatives
}

fn link_households(edit album: Album, rows: [Row]) {
  claim keeps_known(old album.family, album.family) and same_but_for_households(old album, album)
  claim keeps_names(old album.family.households, album.family.households)
  claim if succeeds {
    every row in rows { row.is_linked(album.family.households) }
  }

  claim if every row in rows { row.is_linked(old album.family.households) } {
    identical(album, old album)
  }

  for index, row in rows {
    invariant keeps_known(old album.family, album.family)
      and same_but_for_households(old album, album)
    invariant every done in rows[..index] { done.is_linked(album.family.households) }

    link_household(edit album, row)
  }
}

// The household that a row names in this column, which is added if it's new.
fn household_in(edit album: Album, row: Row, column: Str) -> HouseholdId {
  claim keeps_known(old album.family, album.family) and same_but_for_households(old album, album)
  claim keeps_names(old album.family.households, album.family.households)
  claim if succeeds {
    home_called(album.family.households, row.cell(column)) == result
  }

  claim if home_called(old album.family.households, row.cell(column)) is not none {
    succeeds and identical(album, old album)
  }

  name = row.cell(column)
  found = households_called(album.family, name)
  proof finds_the_only_one(album.family.households, name)
  prove if found.size > 1 { found.has(found[0]) and found.has(found[1]) }
  if found.size > 1 {
    fail row.problem(
      "more than one household is called {name}. Give them different names under Family."
    )
  }

  if found is [known] {
    prove is_called(album.family.households, known, name)
    return known
  }

  id = unused_id(album.family.households)
  prove not album.family.households.has(id)
  album.put_household(id, Household { name })
  proof names_are_kept(old album.family.households, album.family.households, id)
  proof finds_the_only_one(album.family.households, row.cell(column))
  prove is_called(album.family.households, id, row.cell(column))
  id
}

fn households_called(family: Family, name: Str) -> List<HouseholdId> {
  claim every id: HouseholdId {
    result.has(id)
      == (family.households.has(id) and key_of(family.households[id].name) == key_of(name))
  }

  claim if result.size > 1 { result[0] != result[1] }

  var found = Set<HouseholdId>()
  for id, household in family.households {
    invariant every it: HouseholdId {
      found.has(it)
        == (family.households.has(it)
          and not _rest.has(it)
          and key_of(family.households[it].name) == key_of(name))
    }

    if is_same_name(household.name, name) { found.add(id) }
  }

  found.keys()
}

fn relative_in(edit album: Album, row: Row) -> Person {
  claim keeps_known(old album.family, album.family) and same_but_for_households(old album, album)
  claim keeps_names(old album.family.households, album.family.households)
  claim if succeeds { row.reads_as(album.family.households, result) }
  claim if row.has_home(old album.family.households) { identical(album, old album) }

  if row.cell("name").is_empty() or row.cell("household").is_empty() {
    fail row.problem("a relative needs a name and a household.")
  }

  born = row.cell("born").to_int().map(year => Year.of(year)) else none
  if born is none and not row.cell("born").is_empty() {
    fail row.problem("“{row.cell("born")}” isn't a year.")
  }

  Person { name: row.cell("name"), household: household_in(edit album, row, "household"), born }
}

fn link_household(edit album: Album, row: Row) {
  claim keeps_known(old album.family, album.family) and same_but_for_households(old album, album)
  claim keeps_names(old album.family.households, album.family.households)
  claim if succeeds { row.is_linked(album.family.households) }
  claim if row.is_linked(old album.family.households) { identical(album, old album) }

  if row.cell("descends from").is_empty() { return }
  id = household_in(edit album, row, "household")
  parent = household_in(edit album, row, "descends from")
  if album.family.households.get(id)?.parent is some(given) and given != parent {
    (name, first, second) =
      (row.cell("household"), album.family.household_name(given), row.cell("descends from"))
    fail row.problem(
      "{name} already descends from {first}, so it can't descend from {second}. Two households need different names."
    )
  }

  if not album.family.can_descend_from(id, parent) {
    fail row.problem("{row.cell("household")} would descend from itself.")
  }

  if album.family.households[id].parent == parent { return }
  spec unlinked = album.family.households
  album.put_household(id, Household { name: album.family.household_name(id), parent })
  proof names_are_kept(unlinked, album.family.households, id)
}
