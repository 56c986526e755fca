// Finds a household or a relative, as each guest will, and says where they are in the show.
import icons { Icon }
import widgets/combobox { Combobox }
import ../rules/family { Family }
import ../rules/name_keys
import ../state/project
import ../state/spotlight { Subject }
import ./wording

pub view Finder() {
  var typed = ""
  live family = project.settled.family

  if spotlight.subject is some(subject) {
    <p class="followed">
      <span role="status">"{subject.label()}: {whereabouts()}"</span>
      <button
        class="ghost icon small"
        aria-label="Show everyone"
        data-tip="Show everyone"
        on.click={spotlight.follow(none)}
      >
        <Icon name={icons.x}/>
      </button>
    </p>
  }
  <div class="finder">
    <Combobox
      aria-label="Find a household or a relative"
      placeholder="Find a household or a relative"
      mode={:auto_highlight}
      text={@typed}
      options={matching(@family, @typed)}
      on.input={@typed = value}
      on.pick={
        spotlight.follow(value)
        @typed = ""
      }
    >
      view row(option) {
        {option.label()}
        if option is :person(_) and option.home_in(@family) is some(home) {
          " " <small class="muted">{@family.household_name(home)}</small>
        }
      }
    </Combobox>
  </div>
}

// Every match is offered, since the keys have no other way to follow someone.
fn matching(family: Family, typed: Str) -> List<Subject> {
  all = family.households.map((id, _) => Subject.household(id))
    + family.people.map((id, _) => Subject.person(id))
  all.filter(subject => name_keys.is_found(subject.label(), typed))
}

fn whereabouts() -> Text {
  numbers = wording.slide_numbers(project.album, spotlight.people)
  match numbers {
    [] => "not on any slide"
    [only] => "slide {only}"
    else => "slides {wording.listed(numbers, most: 8)}"
  }
}
