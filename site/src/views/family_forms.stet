// The forms for a household and for one relative.
import unicode
import ../rules/family { Household, HouseholdId, Person, PersonId, Year, unused_id }
import ../state/dialogs
import ../state/project
import ./choice { Choice }
import ./form { Form }

pub view HouseholdForm(id: HouseholdId?) {
  var name = if id is some(known) { project.settled.family.household_name(known) } else { "" }
  var parent = if id is some(known) {
    project.settled.family.parent_of(known).map(Choice.as_opened)
  } else {
    none
  }

  var newcomers = ""
  var problem: Text? = none
  live family = project.settled.family
  live saved_id = id else unused_id(@family.households)
  live current: Household? = @family.households.get(@saved_id)
  var opened = @current
  var people_at_opening = @family.people
  live possible_parents =
    @family.households.filter((other, _) => @family.can_descend_from(@saved_id, other))

  live has_changed = @current != @opened
  live is_parent_lost = @parent is some(chosen) and chosen.is_lost(@family)

  // It has been removed, or has come to descend from this household.
  live is_parent_impossible = @parent is some(chosen) and not @possible_parents.has(chosen.id)

  // Someone has joined the household or been edited.
  live have_people_changed = @family.people.any(
    (member, person) => person.household == id and @people_at_opening.get(member) != person
  )

  fn save() {
    household = Household { name: unicode.trim(@name), parent: @parent?.id }
    if household.name.is_empty() {
      @problem = "Give the household a name."
      return
    }

    home = @saved_id
    people = Person.read_all(@newcomers, home)
    project.change(album => {
      album.put_household(home, household)
      for person in people { album.put_person(unused_id(album.family.people), person) }
    })

    dialogs.close()
  }

  fn remove(known: HouseholdId) {
    project.change(album => album.remove_household(known))
    dialogs.close()
  }

  <Form
    title={if id is none { "Add a household" } else { "Edit the household" }}
    problem={@problem}
    is_stale={
      intent => @has_changed
        or @is_parent_lost
        or @is_parent_impossible
        or (intent == :to_remove and @have_people_changed)
    }
    remove_label={if id is none { none } else { "Remove it and its people" }}
    on.save={save()}
    on.remove={remove(id else return)}
  >
    <label>
      "Household's name" <input autofocus placeholder="The Okafors" value={edit @name}/>
    </label>
    <label>
      "Descends from"
      <select
        value={@parent?.id}
        on.change={@parent = value.map(other => Choice.of_household(@family, other))}
      >
        <option value="">"None of these"</option>
        for other, label in names_of(@possible_parents, @parent) key other {
          <option value={other}>{label}</option>
        }
      </select>
    </label>
    <label>
      "People to add"
      <textarea rows="3" placeholder="Helen Okafor 1981" value={edit @newcomers}></textarea>
      <small>"One to a line, with the year of birth if you know it."</small>
    </label>
  </Form>
}

pub view PersonForm(id: PersonId) {
  live family = project.settled.family
  var opened = @family.people[id]
  var name = @opened.name
  var born: Year? = @opened.born
  var household = Choice.as_opened(@opened.household)
  var problem: Text? = none

  fn save() {
    changed = Person { name: unicode.trim(@name), household: @household.id, born: @born }
    if changed.name.is_empty() {
      @problem = "Give them a name."
      return
    }

    project.change(album => album.put_person(id, changed))
    dialogs.close()
  }

  fn remove() {
    project.change(album => album.remove_person(id))
    dialogs.close()
  }

  <Form
    title="Edit a relative"
    problem={@problem}
    is_stale={_ => @family.people.get(id) != @opened or @household.is_lost(@family)}
    remove_label="Remove from the family"
    on.save={save()}
    on.remove={remove()}
  >
    <label>"Name" <input autofocus value={edit @name}/></label>
    <label>"Year of birth" <input inputmode="numeric" value={edit @born}/></label>
    <label>
      "Household"
      <select value={@household.id} on.change={@household = Choice.of_household(@family, value)}>
        for other, label in names_of(@family.households, @household) key other {
          <option value={other}>{label}</option>
        }
      </select>
    </label>
  </Form>
}

// The choice is listed as it was made, even if it has been lost since.
fn names_of(households: Map<HouseholdId, Household>, chosen: Choice?) -> Map<HouseholdId, Text> {
  var names = Map<HouseholdId, Text>()
  for id, household in households { names[id] = household.name }
  if chosen is some(made) and made.name_as_picked() is some(name) { names[made.id] = name }
  names
}
