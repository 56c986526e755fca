// Works out whom a written name means, in a family that's full of repeated names.
import unicode
import ./family { Family, PersonId }

// A whole name is tried first, then a name with its household in brackets, and then a first name.
pub fn people_called(family: Family, name: Str) -> List<PersonId> {
  key = unicode.name_key(name)
  var found = family.people.filter((_, person) => unicode.name_key(person.name) == key)
  if found.is_empty() {
    found = family.people.filter(
      (_, person) => unicode.name_key("{person.name} ({family.household_name(person.household)})")
          == key
        or unicode.name_key(person.first_name()) == key
    )
  }

  found.keys()
}

// Splits a list at its semicolons and then at its commas, but not within anyone's name.
pub fn names_in(family: Family, list: Str) -> List<Text> {
  pieces = list.split(';').list()
  most_semicolons = family.people.map(
    (_, person) => person.name.count(";") + family.household_name(person.household).count(";")
  ).max() else 0

  var names = List<Text>(), start = 0
  while start < pieces.size {
    var end = min(start + 1 + most_semicolons, pieces.size)
    while end > start + 1 and people_called(family, pieces[start..end].join(";")).is_empty() { end -= 1 }

    written = pieces[start..end].join(";")
    if written.has(',') and people_called(family, written).is_empty() {
      for name in written.split(',') { names.push(name) }
    } else {
      names.push(written)
    }

    start = end
  }

  names.filter(name => not name.is_blank()).map(name => Text(unicode.trim(name)))
}
