import ../rules/family { Household, Person }

type Few = Int where 0 <= it <= 12
data Plan { parent: Few?, size: Few }
type Plans = List<Plan> where it.size <= 16

// The parents are arbitrary, so some are missing and some go round in circles.
fn family_of(plans: [Plan]) -> Family {
  var family = Family()
  for id, plan in plans {
    family.put_household(id, Household { name: "", parent: plan.parent.map(it => Int(it)) })
    for _ in 0..plan.size {
      family.put_person(family.people.size, Person { name: "", household: id })
    }
  }

  family
}

fn are_apart(a: House, b: House) -> Bool {
  a.x + a.width() < b.x or b.x + b.width() < a.x or a.y + a.height() < b.y or b.y + b.height() < a.y
}

test "everyone has one window, in a house that's clear of the rest and joined to its parent" (
  plans: Plans,
  is_wide: Bool,
) {
  family = family_of(plans)
  plot = lay_out(family, if is_wide { 3.0 } else { 0.5 })
  expect plot.houses.flat_map(house => house.members).sorted() == family.people.keys()
  expect plot.houses.size == plans.size

  for house in plot.houses {
    expect 0 <= house.x <= plot.width - house.width()
      and 0 <= house.y <= plot.height - house.height()
    expect plot.houses.all(other => other.household == house.household or are_apart(house, other))
    parent = plot.houses.first_where(other => family.parent_of(house.household) == other.household)
    expect house.path.is_empty() == (parent is none)
    if parent is some(above) {
      expect (house.path[0].x - above.x - above.width() / 2).abs() <= 1
      expect house.path[0].y == above.y + above.height() < house.y
      expect house.path.last() == Point { x: house.x + house.width() / 2, y: house.y }
    }
  }
}

test "a hundred households wrap into rows that suit the frame" {
  plot = lay_out(family_of(List.filled_by(100, i => Plan { parent: Few(i / 10), size: 4 })), 3.0)
  expect 2 * plot.height < plot.width < 5 * plot.height
}
