// What each relative is called, wherever the page or the cut list names them. A window in the
// chart needs none of this, since it has room for just a first name.
import ./family { Family, PersonId }
import ./name_keys { name_key }

// Whom a person has to be told from, besides the others in the same list.
type Others = nobody | housemates | everyone

// A wording starts from a first name or a whole one, and adds only what tells people apart. Each
// example lists Tom Lee, Sue Ward and Ann Ward. Tom lives with another Tom Lee, and with a Sue Lee.
pub table Wording | starts_whole: Bool | told_from: Others {
  // Under a slide, under Photos, and in "That was the only slide with": Tom, Sue, Ann.
  caption         | false              | :nobody
  // In the cut list: Tom Lee, Sue Ward, Ann Ward.
  cut_list        | true               | :nobody
  // In the lists of who's missing, under Swaps: Tom Lee (1950), Sue, Ann.
  roll            | false              | :housemates
  // In the chart's tips and its search, for whoever is followed, under Family, Screen time and
  // "Who's in it", and in "That leaves only a glimpse of": Tom Lee (1950), Sue Ward, Ann Ward.
  label           | true               | :housemates
  // In a suggested swap: Tom Lee (1950), Sue Ward, Ann.
  suggestion      | false              | :everyone
}

// How much is said of someone, beyond their first name.
data Detail { is_whole: Bool = false, has_year: Bool = false, has_household: Bool = false }

// One family's names in one wording. `details` has those who need more than it starts from.
pub type Names { wording: Wording, details: Map<PersonId, Detail> }

pub fn Names.new(family: Family, wording: Wording) -> Names {
  details = match wording.told_from {
    :nobody => Map<PersonId, Detail>()
    :housemates => among_housemates(family, wording.starts_whole)
    :everyone => among_everyone(family)
  }

  Names { wording, details }
}

pub fn Names.of_person(self, family: Family, id: PersonId) -> Text {
  @detail_of(id).name_for(family, id)
}

pub fn Names.of_list(self, family: Family, people: [PersonId]) -> List<Text> {
  // A list has nothing to add for those who are already told from everyone.
  if @wording.told_from == :everyone { return people.map(id => @of_person(family, id)) }
  details = told_apart(family, people, id => @detail_of(id))
  people.map(id => details[id].name_for(family, id))
}

fn Names.detail_of(self, id: PersonId) -> Detail {
  detail = @details.get(id) else Detail {}
  Detail { ..detail, is_whole: detail.is_whole or @wording.starts_whole }
}

fn Detail.name_for(self, family: Family, id: PersonId) -> Text {
  person = family.people.get(id) else return "Someone"
  if not @is_whole { return person.first_name() }
  var notes = List<Text>()
  if @has_household { notes.push(family.household_name(person.household)) }
  if @has_year and person.born is some(year) { notes.push("{year}") }
  if notes.is_empty() { person.name } else { "{person.name} ({notes.join(", ")})" }
}

// Housemates who share a first name get their whole names, and those who share that their years.
fn among_housemates(family: Family, starts_whole: Bool) -> Map<PersonId, Detail> {
  var details = Map<PersonId, Detail>()
  for housemates in sharing(family.people.keys(), id => family.people[id].household) {
    for group in reading_alike(housemates, id => family.name_of(id)) {
      for id in group { details[id] = Detail { has_year: true } }
    }

    if starts_whole { continue }
    for group in reading_alike(housemates, id => Detail {}.name_for(family, id)) {
      for id in group { details.get_or_insert(id, Detail {}).is_whole = true }
    }
  }

  details
}

// What tells each relative from all the others, even where none of those is beside them.
fn among_everyone(family: Family) -> Map<PersonId, Detail> {
  everyone = family.people.keys()
  var details = Map<PersonId, Detail>()
  for namesakes in reading_alike(everyone, id => family.name_of(id)) {
    years = Set.of(namesakes.map(id => family.people[id].born))
    homes = Set.of(namesakes.map(id => family.people[id].household))
    for id in namesakes {
      // A bare name would leave it open which of them is meant.
      has_household = homes.size > 1 and family.people[id].born is none
      details[id] = Detail { is_whole: true, has_year: years.size > 1, has_household }
    }
  }

  told_apart(family, everyone, id => details.get(id) else Detail {})
}

// What has to be said of the people in one list. Those who share a first name get their whole
// names, and then their years or households, where that tells any of them apart.
fn told_apart(
  family: Family,
  people: [PersonId],
  usual: fn(PersonId) -> Detail,
) -> Map<PersonId, Detail> {
  var details = Map.of(people, id => (id, usual(id)))
  for group in reading_alike(people, id => Detail {}.name_for(family, id)) {
    for id in group { details[id].is_whole = true }
  }

  // What's added could read as someone else's name does, so this goes on until nothing helps.
  loop {
    var has_added = false
    for group in reading_alike(people, id => details[id].name_for(family, id)) {
      dated = group.map(id => (id, Detail { ..details[id], has_year: true }))
      housed = group.map(id => (id, Detail { ..details[id], has_household: true }))
      fuller = [dated, housed].first_where(
        way => Set.of(way.map(((id, detail)) => name_key(detail.name_for(family, id)))).size > 1
      ) else continue
      for (id, detail) in fuller { details[id] = detail }
      has_added = true
    }

    if not has_added { return details }
  }
}

fn reading_alike(people: [PersonId], reading: fn(PersonId) -> Text) -> List<List<PersonId>> {
  sharing(people, id => name_key(reading(id)))
}

// Each group has two or more people with the same key.
fn sharing<K: Key + Copy>(people: [PersonId], key_of: fn(PersonId) -> K) -> List<List<PersonId>> {
  var groups = Map<K, List<PersonId>>()
  for id in people { groups.get_or_insert(key_of(id), []).push(id) }

  groups.values().filter(group => group.size > 1)
}
