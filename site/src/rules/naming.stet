// What to call each relative, in a family full of repeated names.
import ./family { Family, HouseholdId, Person, PersonId }
import ./name_keys { name_key }

// How much is said of someone, beyond their first name.
pub data Detail { is_whole: Bool = false, has_year: Bool = false, has_household: Bool = false }

pub fn Detail.name_for(self, family: Family, id: PersonId) -> Text {
  person = family.people.get(id) else return "Someone"
  if not @is_whole { return person.first_name() }
  var notes = List<Text>()
  if @has_household { notes.push(family.household_name(person.household)) }
  if @has_year and person.born is some(year) { notes.push("{year}") }
  if notes.is_empty() { person.name } else { "{person.name} ({notes.join(", ")})" }
}

// What has to be said of each relative, so that people of one household don't read the same.
pub fn details_at_home(family: Family) -> Map<PersonId, Detail> {
  first_is_shared = shared_at_home(family, person => person.first_name())
  whole_is_shared = shared_at_home(family, person => person.name)
  Map.of(
    family.people.keys(),
    id => (id, Detail { is_whole: first_is_shared.has(id), has_year: whole_is_shared.has(id) }),
  )
}

// The people's names for one list. Those who share a first name get their whole names, and then
// their years or households, where that tells any of them apart.
pub fn told_apart(family: Family, people: [PersonId], usual: fn(PersonId) -> Detail) -> List<Text> {
  var details = Map.of(people, id => (id, usual(id)))
  for group in reading_alike(people, id => Detail {}.name_for(family, id)) {
    for id in group { details[id].is_whole = true }
  }

  // What's added could read as someone else's name does, so this goes on until nothing helps.
  loop {
    var has_added = false
    for group in reading_alike(people, id => details[id].name_for(family, id)) {
      dated = group.map(id => (id, Detail { ..details[id], has_year: true }))
      housed = group.map(id => (id, Detail { ..details[id], has_household: true }))
      fuller = [dated, housed].first_where(
        way => Set.of(way.map(((id, detail)) => name_key(detail.name_for(family, id)))).size > 1
      ) else continue
      for (id, detail) in fuller { details[id] = detail }
      has_added = true
    }

    if not has_added { return people.map(id => details[id].name_for(family, id)) }
  }
}

// Each group has two or more people who would read the same.
fn reading_alike(people: [PersonId], reading: fn(PersonId) -> Text) -> List<List<PersonId>> {
  var groups = Map<Text, List<PersonId>>()
  for id in people { groups.get_or_insert(name_key(reading(id)), []).push(id) }

  groups.values().filter(group => group.size > 1)
}

pub fn whole_names(family: Family, people: [PersonId]) -> List<Text> {
  told_apart(family, people, _ => Detail { is_whole: true })
}

// Names that tell each relative from all the others, even where none of those is beside them.
pub fn told_from_everyone(family: Family) -> Map<PersonId, Text> {
  everyone = family.people.keys()
  var details = Map<PersonId, Detail>()
  for namesakes in reading_alike(everyone, id => family.name_of(id)) {
    years = Set.of(namesakes.map(id => family.people[id].born))
    homes = Set.of(namesakes.map(id => family.people[id].household))
    for id in namesakes {
      // A bare name would leave it open which of them is meant.
      has_household = homes.size > 1 and family.people[id].born is none
      details[id] = Detail { is_whole: true, has_year: years.size > 1, has_household }
    }
  }

  names = told_apart(family, everyone, id => details.get(id) else Detail {})
  var named = Map<PersonId, Text>()
  for position, id in everyone { named[id] = names[position] }

  named
}

// Those who would read the same as someone else in their household.
fn shared_at_home(family: Family, reading: fn(Person) -> Text) -> Set<PersonId> {
  var first_seen = Map<(HouseholdId, Text), PersonId>(), shared = Set<PersonId>()
  for id, person in family.people {
    first = first_seen.get_or_insert((person.household, name_key(reading(person))), id)
    if first != id { shared.extend([first, id]) }
  }

  shared
}
