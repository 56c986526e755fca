// How much of the show each relative gets. A slide's time is shared equally among the people in
// it, so four seconds alone count as four, and four seconds in a crowd of twenty as a fifth of one.
// The code comes first, then the rules that are proved of it, and last the terms that those use.
import ./album { Album, same_but_for_slides }
import ./family { PersonId }
import ./music
import ./reel { PhotoId }

part proofs/screen_time

pub table Standing | label: Str {
  seen             | "Seen"
  glimpsed         | "Only glimpsed"
  left_out         | "Left out"
  set_aside        | "Only in photos set aside"
  unphotographed   | "In no photo"
}

// It's rounded up, so that a person's shares never add up to less than their exact time, but nobody
// is given a whole microsecond more than their due.
pub fn share(time: Int, crowd: Size) -> Int {
  claim if time >= 0 and crowd >= 1 { 0 <= result * crowd - time < crowd }

  time.ceil_div(max(crowd, 1))
}

// What each person on a slide gets from the part of it that comes before the line `until`.
fn share_of_slide(album: Album, position: Size, until: Int) -> Int {
  require position < album.reel.slides.size
  spec crowd = album.people_in(album.reel.slides[position].photo).size
  claim if until >= album.reel.start_of(position + 1) {
    result == share(album.reel.time_on_screen(position, album.music), crowd)
  }

  claim if until > album.reel.start_of(position) {
    result == equal_share(time_played(album, position, until), max(crowd, 1))
  }

  start = album.music.time_of(album.reel.start_of(position))
  end = album.music.time_of(min(album.reel.start_of(position + 1), until))
  share(end - start, album.people_in(album.reel.slides[position].photo).size)
}

// The screen time of everyone who has appeared before the line `until`, in microseconds.
pub fn measure(album: Album, until: Int) -> Map<PersonId, Int> {
  claim every person: PersonId {
    result.has(person) == (any i in 0..album.reel.slides.size { is_on(album, i, person, until) })
  }

  claim every person: PersonId {
    (result.get(person) else 0) == total(album, album.reel.slides.size, person, until)
  }

  var times = Map<PersonId, Int>()
  for position, slide in album.reel.slides {
    invariant every person: PersonId {
      (times.get(person) else 0) == total(album, position, person, until)
    }

    if album.reel.start_of(position) >= until { continue }
    credit(edit times, album.people_in(slide.photo), share_of_slide(album, position, until))
  }

  times
}

pub fn credit(edit times: Map<PersonId, Int>, people: Set<PersonId>, time: Int) {
  claim every person: PersonId {
    times.has(person) == (old times.has(person) or people.has(person))
  }

  claim every person: PersonId {
    (times.get(person) else 0)
      == ((old times).get(person) else 0) + if people.has(person) { time } else { 0 }
  }

  for person in people { times.get_or_insert(person, 0) += time }
}

// The relatives who are in none of the photos, whether or not those are in the show.
pub fn unphotographed(album: Album) -> List<PersonId> {
  claim every person: PersonId {
    result.has(person)
      == (album.family.people.has(person)
        and every _, photo in album.photos { not photo.people.has(person) })
  }

  album.family.people.keys()
    .filter(person => not album.photos.any((_, photo) => photo.people.has(person)))
}

// The relatives who are in a photo that's set aside, and in none that isn't.
fn only_set_aside(album: Album) -> Set<PersonId> {
  claim every person: PersonId {
    result.has(person)
      == ((any _, photo in album.photos { photo.people.has(person) })
        and every id, photo in album.photos {
          album.photos_aside.has(id) or not photo.people.has(person)
        })
  }

  var people = Set<PersonId>()
  for id, photo in album.photos {
    invariant every person: PersonId {
      people.has(person) == any done, listed in album.photos {
        not _rest.has(done) and album.photos_aside.has(done) and listed.people.has(person)
      }
    }

    if album.photos_aside.has(id) { people.add_all(photo.people) }
  }

  people.filter(
    person => not album.photos.any(
      (id, photo) => photo.people.has(person) and album.is_available(id)
    )
  )
}

// How everyone fares over the whole show.
pub type Census {
  times: Map<PersonId, Int>,
  least_look: Int,
  pub readonly only_set_aside: Set<PersonId>,
  pub readonly unphotographed: List<PersonId>,
}

pub fn Census.new(album: Album) -> Census {
  Census {
    times: measure(album, album.reel.beats),
    least_look: album.least_look(),
    only_set_aside: only_set_aside(album),
    unphotographed: unphotographed(album),
  }
}

pub fn Census.time_of(self, person: PersonId) -> Int { @times.get(person) else 0 }

pub fn Census.standing_of(self, person: PersonId) -> Standing {
  if @times.get(person) is some(time) {
    return if time < @least_look { :glimpsed } else { :seen }
  }

  if @only_set_aside.has(person) { return :set_aside }
  if @unphotographed.has(person) { :unphotographed } else { :left_out }
}

// The rules, which are proved of the code above.

// The leeway that the rules allow, in microseconds. The code has its own `leeway`, and if the rules
// used that, a slip in it would change both and still be proved.
const half_a_thousandth = 500

// A crowded picture never counts for more.
pub proof fn crowds_count_for_less(time: Size, few: Size, many: Size) {
  require 1 <= few <= many
  claim share(time, many) <= share(time, few)
}

// As the playhead moves on, nobody's time goes down, so no window dims.
pub proof fn time_only_grows(album: Album, count: Int, person: PersonId, earlier: Int, later: Int) {
  require earlier <= later
  claim 0 <= total(album, count, person, earlier) <= total(album, count, person, later)

  if count > 0 { time_only_grows(album, count - 1, person, earlier, later) }
}

// Nobody who's missing from the show is counted as in it, and the three ways to be missing are
// never confused.
pub proof fn the_missing_are_told_apart(album: Album, census: Census, person: PersonId) {
  require identical(census, Census(album)) and album.family.people.has(person)

  spec is_photographed = any _, photo in album.photos { photo.people.has(person) }
  spec is_available = any id, photo in album.photos {
    photo.people.has(person) and not album.photos_aside.has(id)
  }

  claim (census.standing_of(person) == :unphotographed) == not is_photographed
  claim (census.standing_of(person) == :set_aside) == (is_photographed and not is_available)
  claim (census.standing_of(person) == :left_out) == (is_available and not album.shows(person))
}

// Whoever is in the show has been seen if their time reaches a good look, to the nearest thousandth
// of a second, and otherwise glimpsed.
pub proof fn a_good_look_is_enough(album: Album, census: Census, person: PersonId) {
  require identical(census, Census(album))

  spec time = time_in_all(album, person)
  claim census.time_of(person) == time
  claim (census.standing_of(person) == :seen)
    == (album.shows(person) and time + half_a_thousandth >= album.good_look)
  claim (census.standing_of(person) == :glimpsed)
    == (album.shows(person) and time + half_a_thousandth < album.good_look)
}

// Anyone whose exact time reaches a good look, to the nearest thousandth of a second, is seen,
// however many slides they share and with however many others.
pub proof fn rounding_costs_no_good_look(
  album: Album,
  census: Census,
  person: PersonId,
  parts: Int,
) {
  require identical(census, Census(album)) and album.shows(person) and parts >= 1
  require exact_total(album, album.reel.slides.size, person, parts)
    >= (album.good_look - half_a_thousandth) * parts
  claim census.standing_of(person) == :seen

  shares_round_up(album, album.reel.slides.size, person, parts)
}

// The terms that the claims are written in. They're kept apart from the code that they check.

// What `share` has to give.
pub spec fn equal_share(time: Int, crowd: Int) -> Int { (time + crowd - 1) / crowd }

// How long a slide has been on screen by the line `until`: the length of the beats of it that have
// played.
pub spec fn time_played(album: Album, position: Size, until: Int) -> Int {
  claim 0 <= result <= album.music.length()

  slides = album.reel.slides
  if position >= slides.size { return 0 }
  start = slides[..position].sum(slide => slide.beats)
  played = min(until - start, slides[position].beats)
  if played <= 0 { return 0 }
  proof music.lines_are_in_order(album.music, start, start + played)
  album.music.time_before(start + played) - album.music.time_before(start)
}

// A person's equal share of this much time in front of a photo.
pub spec fn share_in(album: Album, photo: PhotoId?, person: PersonId, time: Int) -> Int {
  claim if time >= 0 { result >= 0 }

  id = photo else return 0
  listed = album.photos.get(id) else return 0
  if listed.people.has(person) { equal_share(time, listed.people.size) } else { 0 }
}

spec fn is_on(album: Album, position: Int, person: PersonId, until: Int) -> Bool {
  0 <= position < album.reel.slides.size
    and album.reel.start_of(position) < until
    and album.people_in(album.reel.slides[position].photo).has(person)
}

// A person's shares of the first `count` slides.
spec fn total(album: Album, count: Int, person: PersonId, until: Int) -> Int {
  if not 0 < count <= album.reel.slides.size { return 0 }
  last = count - 1
  total(album, last, person, until)
    + share_in(album, album.reel.slides[last].photo, person, time_played(album, last, until))
}

// A person's time over the whole show.
pub spec fn time_in_all(album: Album, person: PersonId) -> Int {
  total(album, album.reel.slides.size, person, album.reel.beats)
}

// A person's shares of the first `count` slides, in parts of a microsecond. Nothing is rounded if
// `parts` is a multiple of every crowd.
spec fn exact_total(album: Album, count: Int, person: PersonId, parts: Int) -> Int {
  if not 0 < count <= album.reel.slides.size { return 0 }
  last = count - 1
  crowd = album.people_in(album.reel.slides[last].photo)
  time = time_played(album, last, album.reel.beats)
  exact_total(album, last, person, parts)
    + if crowd.has(person) { time * parts / crowd.size } else { 0 }
}
