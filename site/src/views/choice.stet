// A relative or a household that a form's field holds. The id of one that's removed goes to the
// next, so a choice also remembers what was picked.
import ../rules/family { Family, HouseholdId, Person, PersonId }

type Picked = relative(Person) | household(name: Text)

// `picked` is none for one that the field already had as the form opened.
pub type Choice { pub readonly id: Int, picked: Picked? = none }

pub fn Choice.as_opened(id: Int) -> Choice { Choice { id } }

pub fn Choice.of_relative(family: Family, id: PersonId) -> Choice {
  Choice { id, picked: family.people.get(id).map(person => Picked.relative(person)) }
}

pub fn Choice.of_household(family: Family, id: HouseholdId) -> Choice {
  Choice { id, picked: Picked.household(family.household_name(id)) }
}

// Whether what was picked has gone. An edit counts, since it looks just like a removal and a
// newcomer.
pub fn Choice.is_lost(self, family: Family) -> Bool {
  picked = @picked else return false
  match picked {
    :relative(person) => family.people.get(@id) != person
    :household(name) => family.households.get(@id)?.name != name
  }
}

// A field goes on showing this, even once the choice has been lost.
pub fn Choice.name_as_picked(self) -> Text? {
  match try @picked {
    :relative(person) => person.name
    :household(name) => name
  }
}
