// The family chart, whose windows light up as the show plays.
import icons { Icon }
import page
import extra/zoomable { Zoomable }
import widgets/dialog
import ../rules/family { PersonId }
import ../state/audience
import ../state/names
import ../state/player
import ../state/project
import ../state/spotlight
import ../state/viewport
import ./colors
import ./finder { Finder }
import ./keys
import ./village { House, roof_height, wall, window_height, window_width }
import ./wording

const pane_width = 27
const pane_height = 23

// A small family isn't blown up to fill the frame.
const least_width = 420
const margin = 12

// With more households than this, the names are too small to read until the chart is zoomed in.
const most_legible_households = 24

// What the enlarged chart's header and legend take from the window's height, in pixels.
const bars_height = 80.0

// It isn't one of the page's dialogs, which pause the show.
var is_enlarged = false

action shrink() {
  restart if running

  @is_enlarged = false
  await next_draw()
  Window.focus("enlarge")
}

pub view Chart() {
  if @is_enlarged {
    <dialog.Dialog
      class="enlarged"
      aria-label="Enlarged chart"
      on.close={shrink()}
      on.keydown={keys.press(event)}
    >
      <Panel shape={viewport.width / max(viewport.height - bars_height, 1.0)}>
        <button autofocus on.click={player.toggle()}>
          if player.is_playing { "Pause the show" } else { "Play the show" }
        </button>
        <button on.click={shrink()}><Icon name={icons.minimize_2}/>"Back to editing"</button>
      </Panel>
    </dialog.Dialog>
  } else {
    <Panel shape={if viewport.is_narrow { 0.8 } else { 3.2 }}>
      <button
        id="enlarge"
        class="ghost"
        aria-label="Enlarge the chart"
        on.click={@is_enlarged = true}
      >
        <Icon name={icons.maximize_2}/>"Enlarge"
      </button>
    </Panel>
  }
}

// The houses are laid out for a frame whose width is `shape` times its height.
view Panel(shape: F64, children: view()) {
  live family = project.settled.family
  live inhabited = Set.of(@family.people.values().map(person => person.household)).size
  var zoom = zoomable.Zoom.new()

  task zoom_to_subject {
    restart on spotlight.subject

    if @family.households.size <= most_legible_households { return }
    await next_draw()
    @zoom = zoom_to_followed_house() else zoomable.Zoom.new()
  }

  <section class="chart panel" aria-label="Family chart">
    <header>
      <p class="progress">
        <strong>"{audience.so_far.size} of {@family.people.size}"</strong>
        " relatives and "
        <strong>"{audience.households_so_far.size} of {@inhabited}"</strong>
        " households so far"
      </p>
      <Finder/>
      children()
    </header>
    if @family.households.is_empty() {
      <p class="vacant">
        "Each household gets a house here, and each relative a window. Add them under Family."
      </p>
    } else {
      <div class="frame">
        <Zoomable label="Households" fills={true} most={16.0} zoom={edit @zoom}>
          <Village shape={shape}/>
        </Zoomable>
      </div>
    }
    <Legend/>
  </section>
}

// The drawing is letterboxed in its frame, so where a house ends up has to be measured.
fn zoom_to_followed_house() -> zoomable.Zoom? {
  if spotlight.subject is none { return none }
  (whole, house) = (try page.rect(".village"), try page.rect(".house:not(.unfollowed)"))
  zoomable.Zoom.new(
    scale: min(whole.height / house.height / 2.5, 8.0),
    x: (house.x + house.width / 2.0 - whole.x) / whole.width,
    y: (house.y + house.height / 2.0 - whole.y) / whole.height,
  )
}

view Village(shape: F64) {
  live family = project.settled.family
  live plot = village.lay_out(@family, shape)
  live width = max(@plot.width, least_width) + 2 * margin

  <svg
    class="village"
    viewBox="{(@plot.width - @width) / 2} {-margin} {@width} {@plot.height + 2 * margin}"
  >
    // The lit paths come last, since siblings share part of the way.
    for is_lit in [false, true] {
      for house in @plot.houses if audience.households_so_far.has(house.household) == is_lit {
        <polyline
          class="path"
          class.lit={is_lit}
          points={house.path.map(point => "{point.x},{point.y}").join(" ")}
        />
      }
    }
    for house in @plot.houses { <Home house={house}/> }
  </svg>
}

view Home(house: House) {
  live name = project.settled.family.household_name(house.household)
  live width = house.width()

  <g
    class="house"
    role="presentation"
    class.lit={audience.households_so_far.has(house.household)}
    class.unfollowed={
      spotlight.subject is some(subject)
        and subject.home_in(project.settled.family) != house.household
    }
    on.click={spotlight.toggle(:household(house.household))}
    style.--hue={colors.hues.get(house.household) else 0}
    transform="translate({house.x} {house.y})"
  >
    <rect
      class="walls"
      y={roof_height - 4}
      width={@width}
      height={house.height() - roof_height + 4}
      rx="3"
    />
    <path class="roof" d="M-3 {roof_height - 3}L6 1H{@width - 6}L{@width + 3} {roof_height - 3}Z"/>
    <text class="sign" x={@width / 2} y="14">{wording.shortened(@name, @width / 6)}</text>
    for index, person in house.members key person {
      (row, column) = (index / house.columns, index % house.columns)
      in_row = min(house.columns, house.members.size - row * house.columns)
      indent = wall + (house.columns - in_row) * window_width / 2
      <Pane
        person={person}
        x={indent + column * window_width + window_width / 2}
        y={roof_height + row * window_height + 4}
      />
    }
  </g>
}

// The light rises in a window until its owner has had a good look.
view Pane(person: PersonId, x: Int, y: Int) {
  live standing = audience.census.standing_of(person)
  live light = if audience.so_far.get(person) is some(time) {
    if time >= project.album.least_look() { 1.0 } else { F64(time) / F64(project.album.good_look) }
  } else {
    0.0
  }

  relative = project.settled.family.people.get(person) else return
  description = "{names.label(person)}: {wording.fortune(audience.census, person)}"

  // allow(a11y): hundreds of tab stops would be in the way, and the finder does this by keys.
  <g
    class="window {@standing.name}"
    class.full={@light == 1.0}
    class.unfollowed={not spotlight.people.has(person)}
    class.helped={spotlight.considered?.helped().has(person) else false}
    class.on-screen={audience.on_screen.has(person)}
    transform="translate({x - pane_width / 2} {y})"
    role="img"
    aria-label={description}
    data-tip={description}
    on.click={
      event.stop_propagation()
      spotlight.toggle(:person(person))
    }
  >
    <rect class="glass" width={pane_width} height={pane_height} rx="2"/>
    <rect class="light" width={pane_width} height={pane_height} rx="2" style.scale="1 {@light}"/>
    if @standing is :unphotographed | :set_aside {
      <path class="shutter" d="M3 5h21M3 9.5h21M3 14h21M3 18.5h21"/>
    } else {
      <path class="figure" d="M6 23q0-8 7.5-8t7.5 8Z M13.5 5a4.5 4.5 0 1 0 .01 0Z"/>
    }
    <text x={pane_width / 2} y={pane_height + 12}>
      {wording.shortened(relative.first_name(), 6)}
    </text>
  </g>
}

view Legend() {
  <ul class="legend">
    <li><i class="key-full"></i>"A good look"</li>
    <li><i class="key-part"></i>"A glimpse, as crowds count for less"</li>
    <li><i></i>"Still to come"</li>
    <li><i class="key-missing"></i>"Left out"</li>
    <li>
      <i class="key-shut"></i>
      "In no photo"
      if not audience.census.only_set_aside.is_empty() { ", or only those set aside" }
    </li>
  </ul>
}
