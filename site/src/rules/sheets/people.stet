// Whom a name in a sheet of photos means, in a family full of repeated names.
part of sheets

// The ways in which a written name can fit someone. The first that fits anyone decides.
type Fit = whole_name | household | household_and_year | year | first_name

// `key` is the written name's `name_key`.
fn fit_of(family: Family, person: Person, key: Str) -> Fit? {
  own_key = name_key(person.name)
  if key.strip_prefix(own_key) is some(rest) {
    if rest.is_empty() { return :whole_name }
    if rest.trim().strip_prefix("(")?.strip_suffix(")") is some(details) {
      home = family.household_name(person.household)
      if is_same_name(details, home) { return :household }
      (before, after) = details.cut_last(',')
      if person.born is some(year) and (after else details).trim() == "{year}" {
        if after is none { return :year }
        if is_same_name(before, home) { return :household_and_year }
      }
    }
  }

  // A sheet tries each of its names on every relative, so the quick test comes first.
  if own_key.starts_with(key) and first_name_in(own_key) == key { :first_name } else { none }
}

fn people_called(family: Family, name: Str) -> List<PersonId> {
  claim every id in result { family.people.has(id) }

  key = name_key(name)
  fits = family.people.map((id, person) => (id, fit_of(family, person, key)))
  best = Fit.all.first_where(way => fits.any(((_, fit)) => fit == way)) else return []
  fits.filter(((_, fit)) => fit == best).map(((id, _)) => id)
}

// A way to write someone that means nobody else, if there is one.
fn spelling_of(family: Family, id: PersonId) -> Text? {
  claim if result is some(spelling) { people_called(family, spelling) == [id] }

  person = try family.people.get(id)
  home = family.household_name(person.household)
  var details: List<Text> = [home]
  if person.born is some(year) { details += ["{year}", "{home}, {year}", "{home},{year}"] }

  // Those that lack a space are for when the usual one is another relative's name or household.
  spellings = details.map(it => "{person.name} ({it})") + ["{person.name}({home})"]
  spellings.first_where(spelling => people_called(family, spelling) == [id])
}

// Splits a list at its semicolons and then at its commas, but not within anyone's name.
fn names_in(family: Family, list: Str) -> List<Text> {
  pieces = list.split(';').list()
  semicolons = family.people.map(
    (_, person) => person.name.count(";") + family.household_name(person.household).count(";")
  )
  most_pieces = 1 + (semicolons.max() else 0)

  var names = List<Text>(), start = 0
  while start < pieces.size {
    var end = min(start + most_pieces, pieces.size)
    while end > start + 1 and people_called(family, pieces[start..end].join(";")).is_empty() {
      end -= 1
    }

    written = pieces[start..end].join(";")
    if written.has(',') and people_called(family, written).is_empty() {
      names += split_at_commas(written)
    } else {
      names.push(written)
    }

    start = end
  }

  names.filter(name => not name.is_blank()).map(name => Text(unicode.trim(name)))
}

// The comma in "John Lee (Leeds, 1980)" doesn't end a name.
fn split_at_commas(list: Str) -> List<Text> {
  var names = List<Text>()
  for part in list.split(',') {
    if are_brackets_closed(list) and not are_brackets_closed(names.last() else "") {
      names[names.size - 1].add(",{part}")
    } else {
      names.push(part)
    }
  }

  names
}

fn are_brackets_closed(text: Str) -> Bool { text.count("(") <= text.count(")") }
