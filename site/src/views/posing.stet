// Composes a placeholder card from what's known of a photo: a setting from its caption, and a
// figure for each person, as tall as they were that year.
import unicode
import ../rules/family { Family, PersonId }
import ../rules/photo { Photo }

pub const card_width = 160.0

// More people than this stand in several rows.
const longest_row = 7

pub table Setting | words: Str {
  shore           | "beach sea lake fishing boat swimming island"
  snow            | "snow ski winter sled skating"
  hills           | "hike camping mountain mountains trip hills"
  indoors         | "birthday christmas dinner kitchen party anniversary years"
  garden          | "garden wedding picnic roses park graduation"
  porch           | "house home street school farm"
}

// `x` and `y` are where the figure's feet are.
pub data Figure { key person: PersonId, x: F64, y: F64, scale: F64, is_child: Bool }

pub fn setting_of(photo: Photo) -> Setting {
  words = unicode.lower(photo.caption).words().list().map(word => Text(word))
  Setting.all.first_where(setting => setting.words.words().list().any(word => words.has(word)))
    else Setting.all[photo.caption.size % Setting.all.size]
}

// The back row comes first, so that the front is drawn over it.
pub fn figures_in(photo: Photo, family: Family) -> List<Figure> {
  var people = photo.people.keys()
  if people.is_empty() { return [] }

  // In a crowd, the children stand at the front.
  if people.size > longest_row {
    people.sort_by(person => family.people.get(person)?.born else 0)
  }

  row_count = max((F64(people.size) / 3.0).sqrt().round().to_int_clamped(1, 12), 1)
  per_row = people.size.ceil_div(if people.size <= longest_row { 1 } else { row_count })
  spacing = min(128.0 / F64(per_row), 27.0)
  rows = people.size.ceil_div(per_row)

  List.filled_by(people.size, index => {
    (row, column) = (index / per_row, index % per_row)
    in_row = min(per_row, people.size - row * per_row)
    stagger = if rows > 1 and in_row == per_row { F64(row % 2) / 2.0 - 0.25 } else { 0.0 }
    growth = growth_of(people[index], photo, family)
    Figure {
      person: people[index],
      x: card_width / 2.0 + (F64(column) - F64(in_row - 1) / 2.0 + stagger) * spacing,
      y: 91.0 - F64(rows - 1 - row) * spacing * 0.7,
      scale: spacing / 23.0 * growth / if rows > 1 { 1.15 } else { 1.0 },
      is_child: growth < 0.85,
    }
  })
}

// From 0.45 for a baby to 1 for an adult, or for anyone whose age isn't known.
fn growth_of(person: PersonId, photo: Photo, family: Family) -> F64 {
  born = family.people.get(person)?.born else return 1.0
  taken = photo.taken else return 1.0
  0.45 + 0.55 * F64((Int(taken.year) - born).clamp(0, 17)) / 17.0
}
