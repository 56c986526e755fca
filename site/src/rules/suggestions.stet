// Finds the swaps that bring in overlooked people. The search only proposes, and swaps.stet has
// the last word on whether a swap is safe.
import ./album { Album }
import ./family { HouseholdId, PersonId }
import ./reel { PhotoId }
import ./screen_time { measure, share }
import ./swaps { Swap, does_no_harm }

pub data Suggestion {
  swap: Swap,
  // They go from being left out to being on screen.
  brings_in: List<PersonId>,
  // They go from a glimpse to a good look.
  lifts: List<PersonId>,
  // They go from a good look to a glimpse.
  dims: List<PersonId>,
  // Nobody from these has been on screen until now.
  new_households: List<HouseholdId>,
  years_apart: Int,
}

pub fn Suggestion.helped(self) -> List<PersonId> { @brings_in + @lifts }

// Lower is better. A household that would see nobody of its own comes before all else, and of equal
// swaps, the one that least disturbs the order of dates wins.
fn Suggestion.rank(self) -> (Int, Int, Int, Int) {
  (-@new_households.size, -@brings_in.size, @dims.size - @lifts.size, @years_apart)
}

// One person's longer look is never bought with another's, so swaps can't go round in circles.
fn Suggestion.helps(self, wanted: Set<PersonId>) -> Bool {
  @brings_in.any(person => wanted.has(person))
    or (@dims.is_empty() and @lifts.any(person => wanted.has(person)))
}

// A slide that isn't pinned, with the people who are on no other.
data Opening { photo: PhotoId?, time: Int, people: Set<PersonId>, dependents: List<PersonId> }

// What the search needs to know about the show as it stands.
data Survey {
  times: Map<PersonId, Int>,
  households_shown: Set<HouseholdId>,
  openings: List<Opening>,
}

fn Survey.new(album: Album) -> Survey {
  var slide_counts = Map<PersonId, Int>()
  for slide in album.reel.slides {
    for person in album.people_in(slide.photo) { slide_counts.get_or_insert(person, 0) += 1 }
  }

  var openings = List<Opening>()
  for position, slide in album.reel.slides {
    if album.is_pinned(slide.photo) { continue }
    people = album.people_in(slide.photo)
    dependents = people.keys().filter(person => slide_counts.get(person) == 1)
    time = album.reel.time_on_screen(position, album.music)
    openings.push(Opening { photo: slide.photo, time, people, dependents })
  }

  times = measure(album, album.reel.beats)
  Survey { times, households_shown: Set.of(households_of(album, times.keys())), openings }
}

fn households_of(album: Album, people: [PersonId]) -> List<HouseholdId> {
  Set.of(people.filter_map(person => album.family.people.get(person)?.household)).keys()
}

fn Survey.is_overlooked(self, album: Album, person: PersonId) -> Bool {
  (@times.get(person) else return true) < album.good_look
}

fn Survey.weigh(
  self,
  album: Album,
  opening: Opening,
  coming: PhotoId,
  arriving: Set<PersonId>,
) -> Suggestion {
  lost = share(opening.time, opening.people.size)
  gained = share(opening.time, arriving.size)
  var brings_in = List<PersonId>(), lifts = List<PersonId>(), dims = List<PersonId>()
  for person in arriving.union(opening.people) {
    before = @times.get(person) else {
      brings_in.push(person)
      continue
    }

    var after = before
    if opening.people.has(person) { after -= lost }
    if arriving.has(person) { after += gained }
    if before < album.good_look <= after { lifts.push(person) }
    if after < album.good_look <= before { dims.push(person) }
  }

  Suggestion {
    swap: Swap { leaving: opening.photo, coming },
    new_households: households_of(album, brings_in).filter(id => not @households_shown.has(id)),
    years_apart: years_between(album, opening.photo, coming),
    brings_in,
    lifts,
    dims,
  }
}

// An undated photo fits anywhere.
fn years_between(album: Album, leaving: PhotoId?, coming: PhotoId) -> Int {
  from = album.photos.get(leaving else return 0)?.taken else return 0
  to = album.photos.get(coming)?.taken else return 0
  (Int(from.year) - to.year).abs()
}

// The best slide to give to this photo, if there's one where it would help.
fn Survey.best_for(self, album: Album, coming: PhotoId, wanted: Set<PersonId>) -> Suggestion? {
  arriving = album.people_in(coming)
  if not arriving.any(person => wanted.has(person) and @is_overlooked(album, person)) {
    return none
  }

  var found = List<Suggestion>()
  for opening in @openings {
    if not opening.dependents.all(person => arriving.has(person)) { continue }
    suggestion = @weigh(album, opening, coming, arriving)
    if suggestion.helps(wanted) { found.push(suggestion) }
  }

  try found.min_by(suggestion => suggestion.rank())
}

// Swaps that help any of the wanted people, best first, with one at most for each unused photo.
pub fn suggest(album: Album, wanted: Set<PersonId>) -> List<Suggestion> {
  claim every suggestion in result { suggestion.swap.is_safe(album) }

  survey = Survey(album)
  unused = album.photos.keys().filter(photo => not album.reel.has(photo))
  found = unused.filter_map(photo => survey.best_for(album, photo, wanted))
  found
    .sorted_by(suggestion => suggestion.rank())
    .filter(suggestion => suggestion.swap.is_safe(album))
}

// Makes swaps until none would help any of the wanted people, and returns how many it made. Each
// leaves fewer people out, or as many out and fewer glimpsed, so this comes to an end.
pub fn make_all(edit album: Album, wanted: Set<PersonId>) -> Int {
  claim does_no_harm(old album, album)

  var count = 0
  loop {
    round = suggest(album, wanted)
    if round.is_empty() { return count }

    // A full search is slow in a large album, so each round goes through all that it found. Every
    // swap changes what the next is worth, so each is weighed again in its turn.
    for stale in round {
      fresh = Survey(album).best_for(album, stale.swap.coming, wanted) else continue
      if fresh.swap.make(edit album) { count += 1 }
    }
  }
}
