// Which rows of a sheet are relatives who are already listed.
part of sheets

spec fn is_namesake(a: Person, b: Person) -> Bool {
  key_of(a.name) == key_of(b.name) and a.household == b.household
}

spec fn is_same_person(a: Person, b: Person) -> Bool { is_namesake(a, b) and a.born == b.born }

// No row lists them exactly, or else the family has a double of them to answer that row.
spec fn is_spare(people: Map<PersonId, Person>, rows: [Person], id: PersonId) -> Bool {
  people.has(id)
    and ((every row in rows { not is_same_person(people[id], row) })
      or any other, double in people { other != id and is_same_person(double, people[id]) })
}

// Someone is just as the row says. A row with no year may also be a namesake whom no other row
// needs.
spec fn accounts_for(people: Map<PersonId, Person>, rows: [Person], row: Person) -> Bool {
  any id, person in people {
    is_same_person(person, row)
      or (is_namesake(person, row) and row.born is none and is_spare(people, rows, id))
  }
}

// How a row's year and a relative's have to compare.
type Years = same | one_missing

// Exact matches go first, so that a row can't fill in the year of someone whom a later row lists
// as they are. Each relative is matched once at most.
fn add_relatives(edit album: Album, rows: [Person]) {
  spec before = old album.family.people
  claim keeps_known(old album.family, album.family)
  claim identical(album.photos, old album.photos) and identical(album.reel, old album.reel)
  claim identical(album.family.households, old album.family.households)
  proved require every row in rows { album.family.households.has(row.household) }
  claim every row in rows { accounts_for(album.family.people, rows, row) }
  claim every id, person in album.family.people { before.has(id) or rows.has(person) }
  claim if every row in rows { accounts_for(before, rows, row) } { identical(album, old album) }

  var unmatched = copy album.family.people
  remaining = take_exact_matches(edit unmatched, rows)
  spec spare = unmatched
  prove every row in remaining { rows.has(row) }
  prove every id, person in spare { before.get(id) == person }
  spec is_repeat = every row in rows { accounts_for(before, rows, row) }
  prove if is_repeat {
    every row in remaining {
      row.born is none and any _, person in unmatched { is_namesake(person, row) }
    }
  } by {
    spare_is_unmatched(before, unmatched, rows, remaining)
  }

  for index, row in remaining {
    invariant keeps_known(old album.family, album.family)
    invariant identical(album.photos, old album.photos) and identical(album.reel, old album.reel)
    invariant identical(album.family.households, old album.family.households)
    invariant every id, person in unmatched {
      spare.get(id) == person and album.family.people.get(id) == person
    }

    invariant every id, person in before { spare.has(id) or album.family.people.get(id) == person }
    invariant every id, person in album.family.people { before.has(id) or rows.has(person) }
    invariant every done in remaining[..index] {
      is_settled(album.family.people, unmatched, spare, done)
    }

    invariant if is_repeat { identical(album, old album) }
    invariant if is_repeat {
      every later in index..remaining.size {
        any _, person in unmatched { is_namesake(person, remaining[later]) }
      }
    }

    spec earlier = album.family.people
    spec was_unmatched = unmatched
    if take_match(edit unmatched, row, :one_missing) is some(id) {
      prove spare.has(id) and before.has(id)
      known = album.family.people[id]
      if row.born is not none { album.put_person(id, Person { ..known, born: row.born }) }
      prove every other, person in album.family.people { before.has(other) or rows.has(person) }
      prove is_settled(album.family.people, unmatched, spare, row)
    } else {
      id = unused_id(album.family.people)
      album.put_person(id, row)
      prove album.family.people.get(id) == row and not unmatched.has(id)
      prove rows.has(row)
      prove every other, person in album.family.people {
        other == id or earlier.get(other) == person
      }

      prove every other, person in album.family.people { before.has(other) or rows.has(person) }
      prove is_settled(album.family.people, unmatched, spare, row)
    }

    prove every id, person in earlier {
      was_unmatched.has(id) or album.family.people.get(id) == person
    }
  }

  prove every row in rows { accounts_for(album.family.people, rows, row) } by {
    settled_is_accounted_for(before, spare, album.family.people, unmatched, rows, remaining, row)
  }
}

// Takes out one relative for each row that has their name, household and year, and returns the
// other rows, without repeats.
fn take_exact_matches(edit unmatched: Map<PersonId, Person>, rows: [Person]) -> List<Person> {
  claim are_matched(old unmatched, unmatched, rows, result)

  var seen = Set<(Text, HouseholdId, Year?)>(), remaining = List<Person>()
  for index, row in rows {
    invariant every key: (Text, HouseholdId, Year?) {
      seen.has(key) == any done in rows[..index] {
        key_of(done.name) == key.0 and done.household == key.1 and done.born == key.2
      }
    }

    invariant are_matched(old unmatched, unmatched, rows[..index], remaining)

    if not seen.add((name_key(row.name), row.household, row.born)) { continue }
    prove every done in rows[..index] { not is_same_person(done, row) }
    prove every id, person in old unmatched { unmatched.has(id) or not is_same_person(person, row) }
    if take_match(edit unmatched, row, :same) is none { remaining.push(row) }
  }

  remaining
}

// Takes out the first listed who has the row's name and household, and a year that fits.
fn take_match(edit people: Map<PersonId, Person>, row: Person, years: Years) -> PersonId? {
  claim if result is some(id) {
    (old people).has(id) and fits((old people)[id], row, years)
  } else {
    every _, person in old people { not fits(person, row, years) }
  }

  claim every id: PersonId {
    people.get(id) == if result == id { none } else { (old people).get(id) }
  }

  id = try first_match(people, row, years)
  people.retain((other, _) => other != id)
  id
}

fn first_match(people: Map<PersonId, Person>, row: Person, years: Years) -> PersonId? {
  claim if result is some(id) {
    people.has(id) and fits(people[id], row, years)
  } else {
    every _, person in people { not fits(person, row, years) }
  }

  for id, person in people {
    year_fits = match years {
      :same => person.born == row.born
      :one_missing => person.born is none or row.born is none
    }

    if person.household == row.household and year_fits and is_same_name(person.name, row.name) {
      return id
    }
  }

  none
}
