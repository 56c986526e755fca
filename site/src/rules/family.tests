import ./helpers { Mark }

// Three generations, with one person in each household.
fn three_generations() -> Family {
  var family = Family()
  for id, parent in [none, some(0), some(1)] {
    family.put_household(id, Household { name: "House {id}", parent })
    family.put_person(10 + id, Person { name: "Person {id}", household: id })
  }

  family
}

test "a household can't descend from itself or from its own descendants" {
  family = three_generations()
  expect family.ancestors(2) == [1, 0]
  expect family.can_descend_from(2, 0)
  expect not family.can_descend_from(0, 2) and not family.can_descend_from(1, 1)
}

test "households that descend from each other are both put at the top" {
  var family = three_generations()
  family.put_household(0, Household { name: "House 0", parent: 1 })
  expect family.parent_of(0) is none and family.parent_of(1) is none
  expect family.parent_of(2) == 1
}

test "removing a household removes its members, and moves its children up" {
  var family = three_generations()
  family.remove_household(1)
  expect family.people.keys() == [10, 12]
  expect family.parent_of(2) == 0
}

test "nobody joins a household that isn't there" {
  var family = three_generations()
  family.put_person(unused_id(family.people), Person { name: "Stray", household: 7 })
  expect family.people.size == 3
}

test "typed names may have a year of birth after them" {
  people = Person.read_all("1900\n Ann  Lee 1980\n\nBob, 1950\nHenry 8,", 1)
  expect people.map(person => (person.name, person.born))
    == [("Ann Lee", some(1980)), ("Bob", some(1950)), ("Henry 8", none)]
}

test "a year on a line of its own belongs to the person above" {
  expect Person.read_all("Bob,\n1950\n\n", 1) == [Person { name: "Bob", household: 1, born: 1950 }]
}

expect Person { name: "Tom, Jr.", household: 1 }.first_name() == "Tom"

table Word         | spelling: Str {
  plain            | "Tom"
  before_comma     | "Lee,"
  around_comma     | "Lee,Jr."
  before_semicolon | "Lee;"
  in_brackets      | "(Sr.)"
  number           | "8"
}

table Gap | spelling: Str {
  space   | " "
  comma   | ","
  both    | ", "
}

data Typed { words: List<Word>, gap: Gap, born: Year? }

test "each line is read as the one person who was typed on it" (lines: List<Typed>) {
  var text = "", expected = List<Person>()
  for line in lines {
    name = "{line.words.map(word => "{word.spelling} ").join("")}Jr."
    text.add(if line.born is some(year) { "{name}{line.gap.spelling}{year}\n" } else { "{name}\n" })
    expected.push(Person { name, household: 1, born: line.born })
  }

  expect Person.read_all(text, 1) == expected
}

test "a space of any kind ends a first name and comes before a year, and no other mark does" {
  mark = Mark.all[each(0..Mark.all.size)]
  is_space = mark.counts_as == " "
  expect (Person { name: mark.between("Ann", "Lee"), household: 1 }.first_name() == "Ann")
    == is_space
  expect (Person.read_all(mark.between("Ann", "1950"), 1)[0].born == 1950) == is_space
}
