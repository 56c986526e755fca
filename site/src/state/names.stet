// The open show's names, which are worked out again only when its family changes. The table in
// rules/naming.stet says which wording is used where.
import ../rules/family { PersonId }
import ../rules/naming { Names, Wording }
import ./project

live family = project.settled.family
live rolls = Names(@family, :roll)
live labels = Names(@family, :label)
live suggestions = Names(@family, :suggestion)

pub fn label(person: PersonId) -> Text { @labels.of_person(@family, person) }

pub fn list(people: [PersonId], wording: Wording) -> List<Text> {
  match wording {
    :roll => @rolls.of_list(@family, people)
    :label => @labels.of_list(@family, people)
    :suggestion => @suggestions.of_list(@family, people)

    // These look no further than the list, so there's nothing to work out beforehand.
    :caption | :cut_list => Names(@family, wording).of_list(@family, people)
  }
}
