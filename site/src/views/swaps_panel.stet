// The suggested swaps, beside the lists of who's missing.
import icons { Icon }
import ../rules/screen_time { Standing }
import ../rules/suggestions { Suggestion, suggest }
import ../state/audience
import ../state/names
import ../state/project
import ../state/slides
import ../state/spotlight
import ./picture { Picture }
import ./wording

const first_few = 9

pub view SwapsPanel() {
  var shows_all = false
  live found = suggest(project.settled, spotlight.people)

  <div class="swaps-panel">
    <section aria-label="Suggested swaps" tabindex="-1">
      if spotlight.subject is some(subject) {
        <h2 class="only-for">"For {subject.label()}"</h2>
      }
      if @found.is_empty() {
        <NoSwaps/>
      } else {
        <header>
          <p>
            "A swap keeps the slide's beats, and never takes a pinned photo or anyone's only appearance."
          </p>
          <button on.click={slides.make_all_swaps(spotlight.people)}>
            <Icon name={icons.sparkles}/>"Swap until none would help"
          </button>
        </header>
        <ul class="suggestions">
          for rank, suggestion in @found
              if @shows_all or rank < first_few
              key suggestion.swap.coming {
            <SwapCard suggestion={suggestion}/>
          }
        </ul>
        if @found.size > first_few and not @shows_all {
          <button class="link more" on.click={@shows_all = true}>
            "Show {@found.size - first_few} more"
          </button>
        }
      }
    </section>
    <aside>
      <Roll standing={:left_out} advice="They're in photos that have no slide."/>
      if not audience.census.only_set_aside.is_empty() {
        <Roll
          standing={:set_aside}
          advice="No swap can bring them in, unless you bring a photo back under Photos."
        />
      }
      <Roll
        standing={:unphotographed}
        advice="No swap can bring them in. Ask their households for a photo."
      />
      <Roll
        standing={:glimpsed}
        advice="They get less than {wording.seconds(project.album.good_look)} each."
      />
    </aside>
  </div>
}

view NoSwaps() {
  live standings = spotlight.people.map(person => audience.census.standing_of(person))

  <div class="no-swaps">
    <p>{why_none(@standings)}</p>
    if @standings.has(:left_out) {
      <button on.click={slides.squeeze_in(spotlight.people)}>
        <Icon name={icons.plus}/>"Add slides for those left out"
      </button>
    }
  </div>
}

// The standings are only those of the people who are being followed.
fn why_none(standings: [Standing]) -> Text {
  in_a_photo = if standings.has(:set_aside) {
    "in a photo that isn't set aside"
  } else {
    "in a photo"
  }

  who = match spotlight.subject {
    none => "Everyone who's {in_a_photo}"
    some(:person(id)) => names.label(id)
    some(:household(id)) =>
      "Everyone from {project.settled.family.household_name(id)} who's {in_a_photo}"
  }

  if standings.has(:left_out) {
    "No safe swap is left, since each slide is pinned or is someone's only appearance. More slides can fit in the same music, if the others get shorter."
  } else if standings.has(:glimpsed) {
    "{who} is in the show. To turn a glimpse into a good look, lengthen that slide or add another."
  } else if standings.has(:seen) {
    "{who} gets a good look."
  } else if standings.has(:set_aside) {
    which = if spotlight.subject is none { "with people in it" } else { "of them" }
    "Every photo {which} is set aside. You can bring one back under Photos."
  } else if spotlight.subject is not none {
    "They're in none of the photos, so no swap can bring them in."
  } else {
    "Swaps will be suggested once there are photos with people in them."
  }
}

view SwapCard(suggestion: Suggestion) {
  live swap = suggestion.swap
  live family = project.settled.family
  live coming = project.settled.caption_of(@swap.coming)
  live leaving = project.settled.caption_of(@swap.leaving)

  position = project.settled.reel.position_of(@swap.leaving) else return

  <li
    class="suggestion"
    on.pointerenter={spotlight.consider(copy suggestion)}
    on.pointerleave={spotlight.consider(none)}
    on.focusin={spotlight.consider(copy suggestion)}
    on.focusout={spotlight.consider(none)}
  >
    <div class="exchange">
      <span class="leaving"><Picture id={@swap.leaving}/></span>
      <span class="coming"><Picture id={@swap.coming}/></span>
    </div>
    <div class="effects">
      if not suggestion.brings_in.is_empty() {
        <strong>"Brings in {wording.listed(names.list(suggestion.brings_in, :suggestion))}"</strong>
      }
      if not suggestion.lifts.is_empty() {
        <span class="lifts">
          "A good look at {wording.listed(names.list(suggestion.lifts, :suggestion))}"
        </span>
      }
      if not suggestion.new_households.is_empty() {
        <span class="first">
          "First sight of {wording.listed(suggestion.new_households.map(id => @family.household_name(id)), most: 3)}"
        </span>
      }
      if not suggestion.dims.is_empty() {
        <span class="dims">
          "Leaves only a glimpse of {wording.listed(names.list(suggestion.dims, :suggestion))}"
        </span>
      }
    </div>
    <small>"“{@coming}” replaces slide {position + 1}, “{@leaving}”"</small>
    <div class="choices">
      <button
        class="small ghost"
        aria-label="Set {@coming} aside"
        data-tip="Stop offering “{@coming}”"
        on.click={slides.set_aside(@swap.coming)}
      >
        "Set aside"
      </button>
      <button class="small" aria-label="Swap in {@coming}" on.click={slides.make_swap(@swap)}>
        "Swap"
      </button>
    </div>
  </li>
}

// Everyone of one standing, by household.
view Roll(standing: Standing, advice: Str) {
  live family = project.settled.family
  live people = @family.people.filter((id, _) => audience.census.standing_of(id) == standing)

  <section class="roll {standing.name}" aria-label={standing.label}>
    <h2>{standing.label} <span class="count">"{@people.size}"</span></h2>
    if not @people.is_empty() {
      <p>{advice}</p>
      <ul>
        for id, household in @family.households key id {
          members = @people.filter((_, person) => person.household == id)
          if members.is_empty() { continue }
          <li>
            <span class="household">"{household.name}: "</span>
            {wording.joined(names.list(members.keys(), :roll))}
          </li>
        }
      </ul>
    }
  </section>
}
