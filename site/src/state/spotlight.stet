// The relative or household that the organizer is following through the show.
import ../rules/family { Family, HouseholdId, PersonId }
import ../rules/suggestions { Suggestion }
import ./names
import ./project

pub type Subject = person(PersonId) | household(HouseholdId)

pub fn Subject.label(self) -> Text {
  match self {
    :person(id) => names.label(id)
    :household(id) => project.settled.family.household_name(id)
  }
}

// It's none once the subject has been removed from the family.
pub fn Subject.home_in(self, family: Family) -> HouseholdId? {
  match self {
    :person(id) => family.people.get(id)?.household
    :household(id) => if family.households.has(id) { id } else { none }
  }
}

var chosen: Subject? = none

// The suggestion that's under the pointer or has the focus, whose slide and people are pointed out.
pub var considered: Suggestion? = none

pub live subject: Subject? = if @chosen?.home_in(project.settled.family) is none {
  none
} else {
  @chosen
}

// With no subject, this is everyone.
pub live people: Set<PersonId> = Set.of(match @subject {
  some(:person(id)) => List.filled(1, id)
  some(:household(id)) => project.settled.family.members(id)
  none => project.settled.family.people.keys()
})

pub fn follow(subject: Subject?) { @chosen = subject }

pub fn toggle(subject: Subject) {
  @chosen = if @chosen == subject { none } else { subject }
}

pub fn consider(suggestion: Suggestion?) { @considered = suggestion }

// The id of someone who was removed may be given to a newcomer.
task forget_removed_subject {
  restart on @subject

  if @subject is none { @chosen = none }
}

// A card that's removed under the pointer never hears it leave.
task forget_stale_suggestion {
  restart on project.settled

  @considered = none
}
