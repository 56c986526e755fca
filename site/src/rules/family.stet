// The relatives, and the households that they'll each be looking for.
import json { Json }
import unicode

const after_first_name = ascii_set(",;")
const around_year = ascii_set(", ")

pub type PersonId = Int
pub type HouseholdId = Int
pub type Year = Int where 1000 <= it <= 9999, "Give a year with four digits."

pub data Person { name: Text, household: HouseholdId, born: Year? = none }

pub fn Person.first_name(self) -> Text { first_name_in(@name) }

pub fn first_name_in(name: Str) -> Str {
  (word, _) = unicode.split_prefix_where(name, letter => not letter.is_space())
  word.trim_end_chars(after_first_name)
}

// Reads one person from each line. A year after their name is their birth.
pub fn Person.read_all(text: Str, household: HouseholdId) -> List<Person> {
  var people = List<Person>()
  for line in text.lines() {
    spaced = unicode.words(line).join(" ")
    typed = spaced.trim_chars(around_year)
    last = typed.split_in(around_year).last() else continue
    born = Year.of(last.parse_digits(10) else 0)
    name = if born is none { typed } else { typed.trim_suffix(last).trim_end_chars(around_year) }
    if not name.is_empty() {
      people.push(Person { name, household, born })
    } else if born is not none and not people.is_empty() {
      people[people.size - 1].born = born
    }
  }

  people
}

// `parent` is the household that this one grew out of, which is drawn above it in the chart.
pub data Household { name: Text, parent: HouseholdId? = none }

pub type Family {
  pub readonly households: Map<HouseholdId, Household> = Map(),
  pub readonly people: Map<PersonId, Person> = Map(),
}
  // Everyone has a place in the chart.
  claim every _, person in @people { @households.has(person.household) }

pub Family is Json

pub fn Family.new() -> Family { Family {} }

pub fn unused_id<T>(records: Map<Int, T>) -> Int { (records.keys().max() else 0) + 1 }

pub fn Family.name_of(self, person: PersonId) -> Text { @people.get(person)?.name else "Someone" }

pub fn Family.household_name(self, household: HouseholdId) -> Text {
  @households.get(household)?.name else "A household"
}

pub fn Family.members(self, household: HouseholdId) -> List<PersonId> {
  @people.filter((_, person) => person.household == household).keys()
}

// The households above this one, nearest first. It stops short of going round in a circle, which
// the page doesn't allow but a file that was edited by hand could hold.
pub fn Family.ancestors(self, household: HouseholdId) -> List<HouseholdId> {
  var found = List<HouseholdId>(), current = household
  while @households.get(current)?.parent is some(parent) {
    if found.has(parent) or not @households.has(parent) { break }
    found.push(parent)
    current = parent
  }

  found
}

// Where a household hangs in the chart. One that's its own ancestor goes at the top.
pub fn Family.parent_of(self, household: HouseholdId) -> HouseholdId? {
  above = @ancestors(household)
  if above.has(household) { return none }
  try above.first()
}

pub fn Family.can_descend_from(self, household: HouseholdId, parent: HouseholdId) -> Bool {
  parent != household and not @ancestors(parent).has(household)
}

pub fn Family.put_household(edit self, id: HouseholdId, household: Household) {
  @households[id] = household
}

// Does nothing if the person's household isn't in the family.
pub fn Family.put_person(edit self, id: PersonId, person: Person) {
  if @households.has(person.household) { @people[id] = person }
}

pub fn Family.remove_person(edit self, id: PersonId) { @people.retain((other, _) => other != id) }

// Its members go with it, and the households below it move up a generation.
pub fn Family.remove_household(edit self, id: HouseholdId) {
  grandparent = @parent_of(id)
  @people.retain((_, person) => person.household != id)
  @households.retain((other, _) => other != id)
  for other in @households.keys() {
    if @households[other].parent == id { @households[other].parent = grandparent }
  }
}
