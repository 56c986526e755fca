// What each stage of an import keeps true for the next.
part of sheets

proof fn finds_the_only_one(households: Map<HouseholdId, Household>, name: Str) {
  claim every id: HouseholdId {
    (home_called(households, name) == id) == is_called(households, id, name)
  }
}

// A name that meant one household still means that one.
spec fn keeps_names(
  before: Map<HouseholdId, Household>,
  after: Map<HouseholdId, Household>,
) -> Bool {
  every name: Text {
    if home_called(before, name) is some(id) { home_called(after, name) == id }
  }
}

// That's so after a household is put in, if it keeps its name or has one that nobody had.
proof fn names_are_kept(
  before: Map<HouseholdId, Household>,
  after: Map<HouseholdId, Household>,
  id: HouseholdId,
) {
  require after.has(id)
  require every other: HouseholdId { other == id or after.get(other) == before.get(other) }
  require if before.has(id) {
    after[id].name == before[id].name
  } else {
    every _, other in before { key_of(other.name) != key_of(after[id].name) }
  }

  claim keeps_names(before, after)

  prove every name: Text {
    if home_called(before, name) is some(known) { home_called(after, name) == known }
  } by {
    finds_the_only_one(before, name)
    finds_the_only_one(after, name)
    prove if home_called(before, name) is some(known) { is_called(before, known, name) }
    prove if home_called(before, name) is some(known) { is_called(after, known, name) }
  }
}

spec fn same_but_for_households(before: Album, after: Album) -> Bool {
  identical(after.photos, before.photos)
    and identical(after.reel, before.reel)
    and identical(after.family.people, before.family.people)
}

spec fn Row.reads_as(self, households: Map<HouseholdId, Household>, person: Person) -> Bool {
  person.name == @cell("name") and person.born == @year() and person.household == @home(households)
}
