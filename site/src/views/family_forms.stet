// The forms for a household and for one relative.
import unicode
import ../rules/family { Household, HouseholdId, Person, PersonId, Year, unused_id }
import ../state/dialogs
import ../state/project
import ./form { Form }

// A household's id goes to the next one once it's removed, so a form also remembers its name.
data Choice { id: HouseholdId, name: Text }

fn Choice.new(id: HouseholdId) -> Choice {
  Choice { id, name: project.settled.family.household_name(id) }
}

fn is_lost(choice: Choice?) -> Bool {
  choice is some(made) and project.settled.family.households.get(made.id)?.name != made.name
}

// The choice is listed as it was made, even if it has been lost since.
fn names_of(households: Map<HouseholdId, Household>, choice: Choice?) -> Map<HouseholdId, Text> {
  var names = Map<HouseholdId, Text>()
  for id, household in households { names[id] = household.name }
  if choice is some(made) { names[made.id] = made.name }
  names
}

pub view HouseholdForm(id: HouseholdId?) {
  var name = if id is some(known) { project.settled.family.household_name(known) } else { "" }
  var parent = if id is some(known) { project.settled.family.parent_of(known) } else { none }
  var choice: Choice? = none
  var newcomers = ""
  var problem: Text? = none
  live family = project.settled.family
  live saved_id = id else unused_id(@family.households)
  live current: Household? = @family.households.get(@saved_id)
  var opened = @current
  var people_at_opening = @family.people
  var is_removal_stale = false
  live possible_parents =
    @family.households.filter((other, _) => @family.can_descend_from(@saved_id, other))

  fn save() {
    household = Household { name: unicode.trim(@name), parent: @parent }
    if household.name.is_empty() {
      @problem = "Give the household a name."
      return
    }

    home = @saved_id
    people = Person.read_all(@newcomers, home)
    project.change(album => {
      album.put_household(home, household)
      for person in people { album.put_person(unused_id(album.family.people), person) }
    })

    dialogs.close()
  }

  // Unlike saving, this would also undo what another tab has done to the household's people.
  fn remove(known: HouseholdId) {
    @is_removal_stale = @family.people.any(
      (member, person) => person.household == known and @people_at_opening.get(member) != person
    )
    if @is_removal_stale { return }

    project.change(album => album.remove_household(known))
    dialogs.close()
  }

  <Form
    title={if id is none { "Add a household" } else { "Edit the household" }}
    problem={@problem}
    is_stale={
      () => @current != @opened
        or @is_removal_stale
        or is_lost(@choice)
        or (@parent is some(chosen) and not @possible_parents.has(chosen))
    }
    remove_label={if id is none { none } else { "Remove it and its people" }}
    on.save={save()}
    on.remove={remove(id else return)}
  >
    <label>
      "Household's name" <input autofocus placeholder="The Okafors" value={edit @name}/>
    </label>
    <label>
      "Descends from"
      <select value={@parent} on.change={(@parent, @choice) = (value, value.map(Choice.new))}>
        <option value="">"None of these"</option>
        for other, label in names_of(@possible_parents, @choice) key other {
          <option value={other}>{label}</option>
        }
      </select>
    </label>
    <label>
      "People to add"
      <textarea rows="3" placeholder="Helen Okafor 1981" value={edit @newcomers}></textarea>
      <small>"One to a line, with the year of birth if you know it."</small>
    </label>
  </Form>
}

pub view PersonForm(id: PersonId) {
  live family = project.settled.family
  var opened = @family.people[id]
  var name = @opened.name
  var born: Year? = @opened.born
  var household = @opened.household
  var choice: Choice? = none
  var problem: Text? = none

  fn save() {
    changed = Person { name: unicode.trim(@name), household: @household, born: @born }
    if changed.name.is_empty() {
      @problem = "Give them a name."
      return
    }

    project.change(album => album.put_person(id, changed))
    dialogs.close()
  }

  fn remove() {
    project.change(album => album.remove_person(id))
    dialogs.close()
  }

  <Form
    title="Edit a relative"
    problem={@problem}
    is_stale={() => @family.people.get(id) != @opened or is_lost(@choice)}
    remove_label="Remove from the family"
    on.save={save()}
    on.remove={remove()}
  >
    <label>"Name" <input autofocus value={edit @name}/></label>
    <label>"Year of birth" <input inputmode="numeric" value={edit @born}/></label>
    <label>
      "Household"
      <select value={@household} on.change={(@household, @choice) = (value, Choice(value))}>
        for other, label in names_of(@family.households, @choice) key other {
          <option value={other}>{label}</option>
        }
      </select>
    </label>
  </Form>
}
