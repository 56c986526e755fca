// The households and their members, each of which opens its form.
import icons { Icon }
import ../rules/family { Household, HouseholdId }
import ../state/dialogs
import ../state/names
import ../state/project
import ./colors

pub view FamilyPanel() {
  live family = project.settled.family

  <header>
    <p class="headcount">
      "{@family.people.size.with_noun("relative", "relatives")} in {@family.households.size.with_noun("household", "households")}"
    </p>
    <button on.click={dialogs.open(:relatives_sheet)}>
      <Icon name={icons.sheet}/>"Import relatives"
    </button>
    <button on.click={dialogs.open(:household(none))}>
      <Icon name={icons.plus}/>"Add a household"
    </button>
  </header>
  if @family.households.is_empty() {
    <p class="empty">"Begin with the oldest household, and then add those that grew out of it."</p>
  }
  <ul class="households">
    for id, household in @family.households key id {
      <HouseholdCard id={id} household={household}/>
    }
  </ul>
}

view HouseholdCard(id: HouseholdId, household: Household) {
  live family = project.settled.family

  <li class="household" style.--hue={colors.hues.get(id) else 0}>
    <hgroup>
      <h2>{household.name}</h2>
      if @family.parent_of(id) is some(parent) { <p>"From {@family.household_name(parent)}"</p> }
    </hgroup>
    <button
      class="small ghost"
      aria-label="Edit {household.name}"
      on.click={dialogs.open(:household(id))}
    >
      "Edit"
    </button>
    <div class="members">
      for person in @family.members(id) {
        <button
          class="small"
          aria-label="Edit {names.label(person)}"
          on.click={dialogs.open(:person(person))}
        >
          {names.label(person)}
        </button>
      }
    </div>
  </li>
}
