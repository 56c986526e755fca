// What each stage of an import keeps true for the next.
part of sheets

proof fn finds_the_only_one(households: Map<HouseholdId, Household>, name: Str) {
  claim every id: HouseholdId {
    (home_called(households, name) == id) == is_called(households, id, name)
  }
}

// A name that meant one household still means that one.
spec fn keeps_names(
  before: Map<HouseholdId, Household>,
  after: Map<HouseholdId, Household>,
) -> Bool {
  every name: Text {
    if home_called(before, name) is some(id) { home_called(after, name) == id }
  }
}

// That's so after a household is put in, if it keeps its name or has one that nobody had.
proof fn names_are_kept(
  before: Map<HouseholdId, Household>,
  after: Map<HouseholdId, Household>,
  id: HouseholdId,
) {
  require after.has(id)
  require every other: HouseholdId { other == id or after.get(other) == before.get(other) }
  require if before.has(id) {
    after[id].name == before[id].name
  } else {
    every _, other in before { key_of(other.name) != key_of(after[id].name) }
  }

  claim keeps_names(before, after)

  prove every name: Text {
    if home_called(before, name) is some(known) { home_called(after, name) == known }
  } by {
    prove if home_called(before, name) is some(known) { is_called(after, known, name) }
  }
}

spec fn same_but_for_households(before: Album, after: Album) -> Bool {
  identical(after.photos, before.photos)
    and identical(after.reel, before.reel)
    and identical(after.family.people, before.family.people)
}

spec fn Row.reads_as(self, households: Map<HouseholdId, Household>, person: Person) -> Bool {
  person.name == @cell("name") and person.born == @year() and person.household == @home(households)
}

spec fn fits(person: Person, row: Person, years: Years) -> Bool {
  is_namesake(person, row)
    and if years == :same {
      person.born == row.born
    } else {
      person.born is none or row.born is none
    }
}

// How things stand once the rows have taken their exact matches.
spec fn are_matched(
  people: Map<PersonId, Person>,
  unmatched: Map<PersonId, Person>,
  rows: [Person],
  remaining: [Person],
) -> Bool {
  opaque
  is_subset = every id, person in unmatched { people.get(id) == person }
  taken_are_listed = every id, person in people {
    unmatched.has(id) or any row in rows { is_same_person(person, row) }
  }

  taken_differ = every a, first in people {
    every b, second in people {
      a == b or unmatched.has(a) or unmatched.has(b) or not is_same_person(first, second)
    }
  }

  rows_are_placed = every row in rows {
    (any id, person in people { not unmatched.has(id) and is_same_person(person, row) })
      or any other in remaining { is_same_person(other, row) }
  }

  remaining_are_new = every row in remaining {
    rows.has(row) and every _, person in people { not is_same_person(person, row) }
  }

  remaining_differ = every later, row in remaining {
    every earlier in 0..later { not is_same_person(remaining[earlier], row) }
  }

  is_subset
    and taken_are_listed
    and taken_differ
    and rows_are_placed
    and remaining_are_new
    and remaining_differ
}

// The row has a relative whom no later row can take. `spare` are those who had no exact match.
spec fn is_settled(
  people: Map<PersonId, Person>,
  unmatched: Map<PersonId, Person>,
  spare: Map<PersonId, Person>,
  row: Person,
) -> Bool {
  any id, person in people {
    not unmatched.has(id)
      and (is_same_person(person, row)
        or (is_namesake(person, row) and row.born is none and spare.get(id) == person))
  }
}

proof fn spare_is_unmatched(
  people: Map<PersonId, Person>,
  unmatched: Map<PersonId, Person>,
  rows: [Person],
  remaining: [Person],
) {
  require are_matched(people, unmatched, rows, remaining)
  require every row in rows { accounts_for(people, rows, row) }
  claim every row in remaining {
    row.born is none and any _, person in unmatched { is_namesake(person, row) }
  }

  prove every row in remaining { accounts_for(people, rows, row) }
  prove every id, spare in people {
    if is_spare(people, rows, id) {
      any _, person in unmatched { is_same_person(person, spare) }
    }
  }
}

proof fn settled_is_accounted_for(
  before: Map<PersonId, Person>,
  spare: Map<PersonId, Person>,
  after: Map<PersonId, Person>,
  unmatched: Map<PersonId, Person>,
  rows: [Person],
  remaining: [Person],
  row: Person,
) {
  require are_matched(before, spare, rows, remaining) and rows.has(row)
  require every id, person in before { spare.has(id) or after.get(id) == person }
  require every done in remaining { is_settled(after, unmatched, spare, done) }
  claim accounts_for(after, rows, row)

  prove every id, person in spare {
    if after.get(id) == person { is_spare(after, rows, id) }
  }

  prove every done in remaining { accounts_for(after, rows, done) }
}

proof fn are_the_people_listed(
  households: Map<HouseholdId, Household>,
  rows: [Row],
  people: [Person],
) {
  require people.size == rows.size and every i, row in rows { row.reads_as(households, people[i]) }
  claim identical(people_listed(households, rows), people)
}
