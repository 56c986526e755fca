// What the organizer does to slides, with a word about any harm that it does.
import widgets/toasts
import ../rules/album { Album }
import ../rules/family { PersonId }
import ../rules/reel { PhotoId }
import ../rules/screen_time { Census, Standing }
import ../rules/squeezing
import ../rules/suggestions
import ../rules/swaps { Swap }
import ../views/wording
import ./audience
import ./names
import ./player
import ./project

const no_room = "Every slide is down to one beat. Take one out, or choose longer music."

// It goes by the pin that this tab shows, in case another has already done the same.
pub fn toggle_pin(photo: PhotoId) {
  is_wanted = not project.settled.is_pinned(photo)
  project.change(album => album.set_pinned(photo, is_wanted))
}

pub fn put_in(photo: PhotoId) {
  project.change(album => album.put_in_show(photo)) catch _ {
    return toasts.show(no_room, kind: :error)
  }

  player.go_to_slide(project.album.reel.position_of(photo) else return)
}

// What becomes of a photo once any slide of it has been taken out.
pub type Fate = unused | set_aside | deleted

// Unlike a suggested swap, this may cost someone their only appearance.
pub fn take_out(photo: PhotoId, fate: Fate = :unused) {
  project.catch_up()
  shown = project.album.people_in(photo).keys().filter(person => project.album.shows(person))
  project.change(album => {
    match fate {
      :unused => album.take_out_of_show(photo)
      :set_aside => album.set_aside(photo)
      :deleted => album.delete_photo(photo)
    }
  })

  lost = shown.filter(person => not project.album.shows(person))
  if lost.is_empty() { return }
  toasts.show(
    "That was the only slide with {wording.listed(names.list(lost, :caption))}.",
    kind: :warning,
  )
}

pub fn set_aside(photo: PhotoId) { take_out(photo, fate: :set_aside) }
pub fn bring_back(photo: PhotoId) { project.change(album => album.bring_back(photo)) }

// Makes a change that keeps every slide, but may give some of them fewer seconds.
pub fn retime<E>(make_change: fn(edit Album) fails E) fails E {
  project.catch_up()
  before = copy audience.census
  project.change(make_change)
  toasts.show(glimpse_warning(before) else return, kind: :warning)
}

pub fn move(photo: PhotoId?, to: Size) {
  retime(album => album.move_slide(photo, to))
  player.go_to_slide(to)
}

pub fn sort_by_date() { retime(album => album.sort_by_date()) }

pub fn make_swap(swap: Swap) {
  project.change(album => _ = swap.make(edit album))
  player.go_to_slide(project.album.reel.position_of(swap.coming) else return)
}

pub fn make_all_swaps(wanted: Set<PersonId>) {
  project.catch_up()
  before = copy audience.census
  var count = 0
  project.change(album => count = suggestions.make_all(edit album, wanted))
  gained = people_no_longer(:left_out, before).size
  made = "Made {count.with_noun("swap", "swaps")}"
  news = if gained == 0 {
    "{made}."
  } else {
    "{made}, and brought in {gained.with_noun("relative", "relatives")}."
  }

  warning = glimpse_warning(before) else return toasts.show(news, kind: :success)
  toasts.show("{news} {warning}", kind: :warning)
}

// It's none if nobody has lost a good look.
fn glimpse_warning(before: Census) -> Text? {
  dimmed = people_no_longer(:seen, before)
  if dimmed.is_empty() { return none }
  "That leaves only a glimpse of {wording.listed(names.list(dimmed, :label))}."
}

fn people_no_longer(standing: Standing, before: Census) -> List<PersonId> {
  project.album.family.people.keys().filter(
    person => before.standing_of(person) == standing
      and audience.census.standing_of(person) != standing
  )
}

pub fn squeeze_in(wanted: Set<PersonId>) {
  project.catch_up()
  before = photos_shown()
  project.change(album => squeezing.squeeze_in(edit album, wanted))
  added = photos_shown() - before
  if added == 0 {
    // Another tab may have set aside the photos that this one had in mind.
    is_full = project.album.reel.slides.size == project.album.reel.beats
    return toasts.show(
      if is_full { no_room } else { "No photo is left that would bring anyone in." },
      kind: :error,
    )
  }

  toasts.show(
    "Added {added.with_noun("slide", "slides")}, with beats from the longest.",
    kind: :success,
  )
}

fn photos_shown() -> Int {
  project.album.reel.slides.count(slide => slide.photo is not none)
}
