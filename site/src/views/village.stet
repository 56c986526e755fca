// Lays out the family chart. Each household is a house with a window for each person, and it stands
// above the households that grew out of it.
import ../rules/family { Family, HouseholdId, PersonId }

pub const window_width = 39
pub const window_height = 43
pub const roof_height = 21
pub const wall = 5

const gap_across = 10
const gap_down = 26

// Where children take several rows, the line to the lower ones runs down this margin.
const trunk_margin = 14

pub data Point { x: Int, y: Int }

// `x` and `y` are its top left corner, and `path` leads to it from its parent.
pub data House {
  key household: HouseholdId,
  members: List<PersonId>,
  columns: Int,
  x: Int = 0,
  y: Int = 0,
  path: List<Point> = [],
}

pub fn House.width(self) -> Int { @columns * window_width + 2 * wall }

pub fn House.height(self) -> Int {
  roof_height + max(@members.size.ceil_div(@columns), 1) * window_height + wall
}

// Some houses and the box round them. For a branch, the first house is its head.
pub data Plot { width: Int = 0, height: Int = 0, houses: List<House> = [] }

fn Plot.add(edit self, take other: Plot, x: Int, y: Int) {
  @width = max(@width, x + other.width)
  @height = max(@height, y + other.height)
  for edit house in other.houses {
    (house.x, house.y) = (house.x + x, house.y + y)
    house.path = house.path.map(point => Point { x: point.x + x, y: point.y + y })
  }

  @houses.extend(other.houses)
}

data Branch { head: House, children: List<Branch> }

// Tries rows of several widths, and keeps the layout that can be drawn largest in a frame whose
// width is `shape` times its height.
pub fn lay_out(family: Family, shape: F64) -> Plot {
  parents = Map.of(family.households.keys(), id => (id, family.parent_of(id)))
  branches = branches_below(none, family, parents)
  var best = in_rows(branches, Int.max_value())
  var row_width = best.width
  while row_width > 4 * window_width {
    row_width = row_width * 9 / 10
    tried = in_rows(branches, row_width)
    if tried.frame_width(shape) < best.frame_width(shape) { best = tried }
  }

  best
}

fn Plot.frame_width(self, shape: F64) -> F64 { max(F64(@width), F64(@height) * shape) }

fn branches_below(
  parent: HouseholdId?,
  family: Family,
  parents: Map<HouseholdId, HouseholdId?>,
) -> List<Branch> {
  parents.filter((_, above) => above == parent).keys().map(household => {
    children = branches_below(household, family, parents)
    members = family.members(household)

    // A house with others below it has room to be wide, and the rest are kept square.
    square = F64(members.size).sqrt().ceil().to_int_clamped(2, 100)
    columns = if children.is_empty() { square } else { max(square, min(members.size, 4)) }
    Branch { head: House { household, members, columns }, children }
  })
}

// Sets branches side by side, and starts a new row where the next wouldn't fit.
fn in_rows(branches: [Branch], row_width: Int) -> Plot {
  var plot = Plot {}, x = 0, y = 0
  for branch in branches {
    part = plot_of(branch, row_width)
    if x > 0 and x + part.width > row_width { (x, y) = (0, plot.height + gap_down) }
    next_x = x + part.width + gap_across
    plot.add(part, x, y)
    x = next_x
  }

  plot
}

fn plot_of(branch: Branch, row_width: Int) -> Plot {
  head = Plot { width: branch.head.width(), height: branch.head.height(), houses: [branch.head] }
  if branch.children.is_empty() { return head }

  below = in_rows(branch.children, row_width)
  is_wrapped = below.houses.any(house => house.path.is_empty() and house.y > 0)
  margin = if is_wrapped { trunk_margin } else { 0 }
  width = max(head.width, below.width + margin)
  var plot = Plot {}
  plot.add(head, (width - head.width) / 2, 0)
  plot.add(below, (width - below.width + margin) / 2, head.height + gap_down)

  // The children are the houses that have no path yet.
  door = Point { x: width / 2, y: head.height }
  for edit house in plot.houses[1..] {
    if house.path.is_empty() { house.path = path_to(house, door) }
  }

  plot
}

fn path_to(house: House, door: Point) -> List<Point> {
  (first_lane, lane) = (door.y + gap_down / 2, house.y - gap_down / 2)
  middle = house.x + house.width() / 2
  var path: List<Point> = [door, Point { x: door.x, y: first_lane }]
  if lane > first_lane {
    path.extend([Point { x: 2, y: first_lane }, Point { x: 2, y: lane }])
  }

  path + [Point { x: middle, y: lane }, Point { x: middle, y: house.y }]
}
