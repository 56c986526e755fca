import ./family { Person, first_name_in }
import ./helpers { Namesake, Namesakes, album_with }
import ./name_keys { is_same_name }

fn worded(people: [Namesake], wording: Wording) -> List<Text> {
  family = album_with(people).family
  Names(family, wording).of_list(family, family.people.keys())
}

fn listed(people: [Namesake]) -> List<Text> { worded(people, :caption) }

test "each wording gives what its row of the table says" {
  var family = album_with([]).family
  family.put_person(0, Person { name: "Tom Lee", household: 0, born: 1950 })
  family.put_person(1, Person { name: "Tom Lee", household: 0, born: 1980 })
  family.put_person(2, Person { name: "Sue Lee", household: 0 })
  family.put_person(3, Person { name: "Sue Ward", household: 1 })
  family.put_person(4, Person { name: "Ann Ward", household: 1 })
  expect Wording.all.map(wording => Names(family, wording).of_list(family, [0, 3, 4]).join(", "))
    == [
      "Tom, Sue, Ann",
      "Tom Lee, Sue Ward, Ann Ward",
      "Tom Lee (1950), Sue, Ann",
      "Tom Lee (1950), Sue Ward, Ann Ward",
      "Tom Lee (1950), Sue Ward, Ann",
    ]
}

test "only what tells some of them apart is added to a whole name" {
  john = Namesake { called: :plain, housed: :leeds, birth: :early }
  (younger, undated) = (Namesake { ..john, birth: :late }, Namesake { ..john, birth: :unknown })
  away = Namesake { ..john, housed: :punctuated }
  expect listed([]).is_empty() and listed([john]) == ["John"]
  expect listed([john, john]) == ["John Lee", "John Lee"]
  expect listed([john, undated]) == ["John Lee (1950)", "John Lee"]
  expect listed([john, away]) == ["John Lee (Leeds)", "John Lee (Tom; June (UK))"]
  expect listed([john, younger, away])
    == ["John Lee (Leeds, 1950)", "John Lee (1980)", "John Lee (Tom; June (UK), 1950)"]
}

test "a household that's called by a year isn't taken for someone's birth" {
  dated = Namesake { called: :plain, housed: :leeds, birth: :late }
  undated = Namesake { ..dated, birth: :unknown }
  expect listed([dated, Namesake { ..undated, housed: :like_year }, undated])
    == ["John Lee (Leeds, 1980)", "John Lee (1980)", "John Lee (Leeds)"]
}

fn in_full(person: Namesake) -> Text {
  year = if person.birth.year is some(born) { ", {born}" } else { "" }
  "{person.called.spelling} ({person.housed.spelling}{year})"
}

fn expect_told_apart(people: [Namesake], names: [Text]) {
  for i, a in people {
    for j, b in people[..i] {
      if not is_same_name(names[i], names[j]) { continue }
      expect is_same_name(in_full(a), in_full(b))
    }

    first = first_name_in(a.called.spelling)
    is_repeated = people.count(b => is_same_name(first_name_in(b.called.spelling), first)) > 1
    expect if is_repeated { names[i].starts_with(a.called.spelling) } else { names[i] == first }
  }
}

test "two people in a list read the same only if they would with everything said" (
  people: Namesakes,
) {
  expect_told_apart(people, listed(people))
}

fn among_all(people: [Namesake]) -> List<Text> { worded(people, :suggestion) }

test "among the whole family, a namesake with no year gets their household" {
  john = Namesake { called: :plain, housed: :leeds, birth: :early }
  undated = Namesake { ..john, birth: :unknown }
  expect among_all([]).is_empty() and among_all([john]) == ["John"]
  expect among_all([john, Namesake { ..undated, housed: :like_both }])
    == ["John Lee (1950)", "John Lee (Leeds, 1980)"]
  expect among_all([john, undated]) == ["John Lee (1950)", "John Lee"]
  expect among_all([john, Namesake { ..john, housed: :punctuated }])
    == ["John Lee (Leeds)", "John Lee (Tom; June (UK))"]
}

test "two relatives read the same among the whole family only if they would with everything said" (
  people: Namesakes,
) {
  expect_told_apart(people, among_all(people))
}
