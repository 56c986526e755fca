// Whom a written name means, and what to call each relative, in a family full of repeated names.
import text_search
import unicode
import ./family { Family, HouseholdId, Person, PersonId, first_name_in }

// The text with one plain space for each run of spaces, and with straight quotes for curly ones.
fn plainly(text: Str) -> Text {
  var plain = "", is_after_space = false
  for letter in text.chars {
    match letter {
      '‘' | '’' => plain.add("'")
      '“' | '”' => plain.add(`"`)
      _ if letter.is_space() => if not is_after_space { plain.add(" ") }
      else => plain.push_char(letter)
    }

    is_after_space = letter.is_space()
  }

  plain
}

// Two names are the same just if they have the same key. It's never saved or shown.
pub fn name_key(name: Str) -> Text { unicode.name_key(plainly(name)) }

// Whether a search for what was typed finds this name. A search ignores accents too.
pub fn is_found(name: Str, typed: Str) -> Bool {
  text_search.contains(plainly(name), plainly(typed))
}

// The ways in which a written name can fit someone. The first that fits anyone decides.
type Fit = whole_name | household | household_and_year | year | first_name

// `key` is the written name's `name_key`.
fn fit_of(family: Family, person: Person, key: Str) -> Fit? {
  own_key = name_key(person.name)
  if key.strip_prefix(own_key) is some(rest) {
    if rest.is_empty() { return :whole_name }
    if rest.trim().strip_prefix("(")?.strip_suffix(")") is some(details) {
      home = family.household_name(person.household)
      if is_same_name(details, home) { return :household }
      (before, after) = details.cut_last(',')
      if person.born is some(year) and (after else details).trim() == "{year}" {
        if after is none { return :year }
        if is_same_name(before, home) { return :household_and_year }
      }
    }
  }

  // A sheet tries each of its names on every relative, so the quick test comes first.
  if own_key.starts_with(key) and first_name_in(own_key) == key { :first_name } else { none }
}

// A name's key, for proofs. It's none only if making the key would run out of memory.
pub spec fn key_of(name: Str) -> Text? {
  opaque
  if name_key(name) returns _ { some(name_key(name)) } else { none }
}

pub fn is_same_name(a: Str, b: Str) -> Bool {
  claim result == (key_of(a) == key_of(b))

  name_key(a) == name_key(b)
}

pub fn people_called(family: Family, name: Str) -> List<PersonId> {
  claim every id in result { family.people.has(id) }

  key = name_key(name)
  fits = family.people.map((id, person) => (id, fit_of(family, person, key)))
  best = Fit.all.first_where(way => fits.any(((_, fit)) => fit == way)) else return []
  fits.filter(((_, fit)) => fit == best).map(((id, _)) => id)
}

// A way to write someone that means nobody else, if there is one.
pub fn spelling_of(family: Family, id: PersonId) -> Text? {
  claim if result is some(spelling) { people_called(family, spelling) == [id] }

  person = try family.people.get(id)
  home = family.household_name(person.household)
  var details: List<Text> = [home]
  if person.born is some(year) { details += ["{year}", "{home}, {year}", "{home},{year}"] }

  // Those that lack a space are for when the usual one is another relative's name or household.
  spellings = details.map(it => "{person.name} ({it})") + ["{person.name}({home})"]
  spellings.first_where(spelling => people_called(family, spelling) == [id])
}

// Splits a list at its semicolons and then at its commas, but not within anyone's name.
pub fn names_in(family: Family, list: Str) -> List<Text> {
  pieces = list.split(';').list()
  semicolons = family.people.map(
    (_, person) => person.name.count(";") + family.household_name(person.household).count(";")
  )
  most_pieces = 1 + (semicolons.max() else 0)

  var names = List<Text>(), start = 0
  while start < pieces.size {
    var end = min(start + most_pieces, pieces.size)
    while end > start + 1 and people_called(family, pieces[start..end].join(";")).is_empty() {
      end -= 1
    }

    written = pieces[start..end].join(";")
    if written.has(',') and people_called(family, written).is_empty() {
      names += split_at_commas(written)
    } else {
      names.push(written)
    }

    start = end
  }

  names.filter(name => not name.is_blank()).map(name => Text(unicode.trim(name)))
}

// The comma in "John Lee (Leeds, 1980)" doesn't end a name.
fn split_at_commas(list: Str) -> List<Text> {
  var names = List<Text>()
  for part in list.split(',') {
    if are_brackets_closed(list) and not are_brackets_closed(names.last() else "") {
      names[names.size - 1].add(",{part}")
    } else {
      names.push(part)
    }
  }

  names
}

fn are_brackets_closed(text: Str) -> Bool { text.count("(") <= text.count(")") }

// How much is said of someone, beyond their first name.
pub data Detail { is_whole: Bool = false, has_year: Bool = false, has_household: Bool = false }

pub fn Detail.name_for(self, family: Family, id: PersonId) -> Text {
  person = family.people.get(id) else return "Someone"
  if not @is_whole { return person.first_name() }
  var notes = List<Text>()
  if @has_household { notes.push(family.household_name(person.household)) }
  if @has_year and person.born is some(year) { notes.push("{year}") }
  if notes.is_empty() { person.name } else { "{person.name} ({notes.join(", ")})" }
}

// What has to be said of each relative, so that people of one household don't read the same.
pub fn details_at_home(family: Family) -> Map<PersonId, Detail> {
  first_is_shared = shared_at_home(family, person => person.first_name())
  whole_is_shared = shared_at_home(family, person => person.name)
  Map.of(
    family.people.keys(),
    id => (id, Detail { is_whole: first_is_shared.has(id), has_year: whole_is_shared.has(id) }),
  )
}

// The people's names for one list. Those who share a first name get their whole names, and then
// their years or households, where that tells any of them apart.
pub fn told_apart(family: Family, people: [PersonId], usual: fn(PersonId) -> Detail) -> List<Text> {
  var details = Map.of(people, id => (id, usual(id)))
  for group in reading_alike(people, id => Detail {}.name_for(family, id)) {
    for id in group { details[id].is_whole = true }
  }

  // What's added could read as someone else's name does, so this goes on until nothing helps.
  loop {
    var has_added = false
    for group in reading_alike(people, id => details[id].name_for(family, id)) {
      dated = group.map(id => (id, Detail { ..details[id], has_year: true }))
      housed = group.map(id => (id, Detail { ..details[id], has_household: true }))
      fuller = [dated, housed].first_where(
        way => Set.of(way.map(((id, detail)) => name_key(detail.name_for(family, id)))).size > 1
      ) else continue
      for (id, detail) in fuller { details[id] = detail }
      has_added = true
    }

    if not has_added { return people.map(id => details[id].name_for(family, id)) }
  }
}

// Each group has two or more people who would read the same.
fn reading_alike(people: [PersonId], reading: fn(PersonId) -> Text) -> List<List<PersonId>> {
  var groups = Map<Text, List<PersonId>>()
  for id in people { groups.get_or_insert(name_key(reading(id)), []).push(id) }

  groups.values().filter(group => group.size > 1)
}

pub fn whole_names(family: Family, people: [PersonId]) -> List<Text> {
  told_apart(family, people, _ => Detail { is_whole: true })
}

// Names that tell each relative from all the others, even where none of those is beside them.
pub fn told_from_everyone(family: Family) -> Map<PersonId, Text> {
  everyone = family.people.keys()
  var details = Map<PersonId, Detail>()
  for namesakes in reading_alike(everyone, id => family.name_of(id)) {
    years = Set.of(namesakes.map(id => family.people[id].born))
    homes = Set.of(namesakes.map(id => family.people[id].household))
    for id in namesakes {
      // A bare name would leave it open which of them is meant.
      has_household = homes.size > 1 and family.people[id].born is none
      details[id] = Detail { is_whole: true, has_year: years.size > 1, has_household }
    }
  }

  names = told_apart(family, everyone, id => details.get(id) else Detail {})
  var named = Map<PersonId, Text>()
  for position, id in everyone { named[id] = names[position] }

  named
}

// Those who would read the same as someone else in their household.
fn shared_at_home(family: Family, reading: fn(Person) -> Text) -> Set<PersonId> {
  var first_seen = Map<(HouseholdId, Text), PersonId>(), shared = Set<PersonId>()
  for id, person in family.people {
    first = first_seen.get_or_insert((person.household, name_key(reading(person))), id)
    if first != id { shared.extend([first, id]) }
  }

  shared
}
