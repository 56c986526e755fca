// Finds the swaps that bring in overlooked people. They're proved to be safe by the rules in
// swaps.stet, which tests each again as it's made, since the show may have changed by then.
import ./album { Album }
import ./family { HouseholdId, PersonId }
import ./reel { PhotoId, Slide }
import ./screen_time { credit, measure, share, time_in_all, time_played }
import ./swaps { Swap, depends_on, does_no_harm, is_fair_trade }

part proofs/suggestions

pub data Suggestion {
  swap: Swap,
  // They go from being left out to being on screen.
  brings_in: List<PersonId>,
  // They go from a glimpse to a good look.
  lifts: List<PersonId>,
  // They go from a good look to a glimpse.
  dims: List<PersonId>,
  // Nobody from these has been on screen until now.
  new_households: List<HouseholdId>,
  years_apart: Int,
}

pub fn Suggestion.helped(self) -> List<PersonId> { @brings_in + @lifts }

// Whether anyone from the household is on screen.
spec fn is_represented(album: Album, household: HouseholdId) -> Bool {
  any id, person in album.family.people { person.household == household and album.shows(id) }
}

// Whether it names just the people who would gain and lose, and the households that would be new.
pub spec fn Suggestion.is_true_of(self, album: Album) -> Bool {
  opaque
  names_people = every person: PersonId {
    @brings_in.has(person) == @swap.brings_in(album, person)
      and @lifts.has(person) == @swap.lifts(album, person)
      and @dims.has(person) == @swap.dims(album, person)
  }

  names_households = every household: HouseholdId {
    @new_households.has(household)
      == (not is_represented(album, household) and any id, person in album.family.people {
        person.household == household and @brings_in.has(id)
      })
  }

  names_people and names_households
}

// Lower is better. A household that would see nobody of its own comes before all else, and of equal
// swaps, the one that least disturbs the order of dates wins.
fn Suggestion.rank(self) -> (Int, Int, Int, Int) {
  (-@new_households.size, -@brings_in.size, @dims.size - @lifts.size, @years_apart)
}

// One person's longer look is never bought with another's, so swaps can't go round in circles.
fn Suggestion.helps(self, wanted: Set<PersonId>) -> Bool {
  claim result
    == ((any person in wanted { @brings_in.has(person) })
      or ((any person in wanted { @lifts.has(person) })
        and every person: PersonId { not @dims.has(person) }))

  @brings_in.any(person => wanted.has(person))
    or (@dims.is_empty() and @lifts.any(person => wanted.has(person)))
}

// A slide that isn't pinned, with the people who are on no other.
data Opening { photo: PhotoId?, time: Int, people: Set<PersonId>, dependents: List<PersonId> }

// Whether those who depend on the slide would get enough from a photo of these people.
fn Opening.can_take(self, album: Album, arriving: Set<PersonId>) -> Bool {
  @dependents.all(person => arriving.has(person))
    and (@dependents.is_empty() or is_fair_trade(album, @time, @people.size, arriving.size))
}

// What the search needs to know about the show as it stands.
data Survey {
  times: Map<PersonId, Int>,
  households_shown: Set<HouseholdId>,
  openings: List<Opening>,
}

fn Survey.new(album: Album) -> Survey {
  claim result.is_of(album)

  slide_counts = count_slides(album)
  var openings = List<Opening>()
  for position, slide in album.reel.slides {
    invariant every opening in openings { opening.is_of(album) }
    invariant every done in album.reel.slides[..position] {
      album.is_pinned(done.photo) or any opening in openings { opening.photo == done.photo }
    }

    if album.is_pinned(slide.photo) { continue }
    people = album.people_in(slide.photo)
    dependents = people.keys().filter(person => slide_counts.get(person) == 1)
    prove every person: PersonId {
      dependents.has(person) == (people.has(person) and slide_counts.get(person) == 1)
    }

    time = album.reel.time_on_screen(position, album.music)
    prove every person in people {
      (slide_counts.get(person) == 1) == depends_on(album, person, slide.photo)
    } by {
      is_counted_once(album, position, person)
    }

    prove time == time_played(album, position, album.reel.beats)
    opening = Opening { photo: slide.photo, time, people, dependents }
    prove album.reel.position_of(opening.photo) == position
    prove every person: PersonId {
      opening.dependents.has(person)
        == (opening.people.has(person) and depends_on(album, person, opening.photo))
    }

    prove opening.is_of(album)
    openings.push(opening)
  }

  times = measure(album, album.reel.beats)
  prove every person: PersonId { times.keys().has(person) == album.shows(person) }
  households_shown = Set.of(households_of(album, times.keys()))
  prove every household: HouseholdId {
    households_shown.has(household) == is_represented(album, household)
  }

  Survey { times, households_shown, openings }
}

fn count_slides(album: Album) -> Map<PersonId, Int> {
  claim every person: PersonId {
    (result.get(person) else 0) == slides_with(album, album.reel.slides, person)
  }

  var counts = Map<PersonId, Int>()
  for slide in album.reel.slides { credit(edit counts, album.people_in(slide.photo), 1) }

  counts
}

fn households_of(album: Album, people: [PersonId]) -> List<HouseholdId> {
  claim every household: HouseholdId {
    result.has(household)
      == any id, person in album.family.people { person.household == household and people.has(id) }
  }

  Set.of(people.filter_map(person => album.family.people.get(person)?.household)).keys()
}

fn Survey.is_overlooked(self, album: Album, person: PersonId) -> Bool {
  (@times.get(person) else return true) < album.least_look()
}

fn Survey.weigh(
  self,
  album: Album,
  opening: Opening,
  coming: PhotoId,
  arriving: Set<PersonId>,
) -> Suggestion {
  proved require @knows_who_is_in(album) and opening.is_of(album)
  proved require identical(arriving, album.people_in(coming))
  claim result.swap == Swap { leaving: opening.photo, coming } and result.is_true_of(album)

  lost = share(opening.time, opening.people.size)
  gained = share(opening.time, arriving.size)
  var brings_in = List<PersonId>(), lifts = List<PersonId>(), dims = List<PersonId>()
  spec swap = Swap { leaving: opening.photo, coming }
  prove every person: PersonId {
    swap.time_after(album, person)
      == time_in_all(album, person)
        - (if opening.people.has(person) { lost } else { 0 })
        + (if arriving.has(person) { gained } else { 0 })
  }

  affected = arriving.union(opening.people)
  for person in affected {
    invariant every it: PersonId {
      brings_in.has(it) == (swap.brings_in(album, it) and not _rest.has(it))
    }

    invariant every it: PersonId {
      lifts.has(it) == (swap.lifts(album, it) and not _rest.has(it))
    }

    invariant every it: PersonId { dims.has(it) == (swap.dims(album, it) and not _rest.has(it)) }

    before = @times.get(person) else {
      brings_in.push(person)
      continue
    }

    var after = before
    if opening.people.has(person) { after -= lost }
    if arriving.has(person) { after += gained }
    if before < album.least_look() <= after { lifts.push(person) }
    if after < album.least_look() <= before { dims.push(person) }
  }

  Suggestion {
    swap: Swap { leaving: opening.photo, coming },
    new_households: households_of(album, brings_in).filter(id => not @households_shown.has(id)),
    years_apart: years_between(album, opening.photo, coming),
    brings_in,
    lifts,
    dims,
  }
}

// An undated photo fits anywhere.
fn years_between(album: Album, leaving: PhotoId?, coming: PhotoId) -> Int {
  from = album.photos.get(leaving else return 0)?.taken else return 0
  to = album.photos.get(coming)?.taken else return 0
  (Int(from.year) - to.year).abs()
}

// The best slide to give to this photo, if there's one where it would help.
fn Survey.best_for(self, album: Album, coming: PhotoId, wanted: Set<PersonId>) -> Suggestion? {
  proved require @is_of(album)
  spec is_unused = album.is_available(coming) and not album.reel.has(coming)
  claim if result is some(found) { found.swap.coming == coming and found.is_true_of(album) }
  claim if result is some(found) and is_unused { found.swap.would_help(album, wanted) }

  claim if result is none {
    every leaving: PhotoId? { not Swap { leaving, coming }.would_help(album, wanted) }
  }

  arriving = album.people_in(coming)
  if not arriving.any(person => wanted.has(person) and @is_overlooked(album, person)) {
    prove every leaving: PhotoId? {
      every person in wanted { not Swap { leaving, coming }.lifts(album, person) }
    } by {
      only_arrivals_gain(album, Swap { leaving, coming }, person)
      prove if arriving.has(person) { not @is_overlooked(album, person) }
    }

    return none
  }

  var found = List<Suggestion>()
  for index, opening in @openings {
    invariant every it in found {
      it.swap.coming == coming
        and it.is_true_of(album)
        and (if is_unused { it.swap.would_help(album, wanted) })
    }

    invariant if found.is_empty() {
      every tried in @openings[..index] {
        not Swap { leaving: tried.photo, coming }.would_help(album, wanted)
      }
    }

    spec swap = Swap { leaving: opening.photo, coming }
    proof is_safe_just_when(album, opening, coming)
    if not opening.can_take(album, arriving) { continue }
    suggestion = @weigh(album, opening, coming, arriving)
    prove if is_unused { suggestion.helps(wanted) == swap.would_help(album, wanted) }
    if suggestion.helps(wanted) { found.push(suggestion) }
  }

  try found.min_by(suggestion => suggestion.rank())
}

// Swaps that help any of the wanted people, best first, with one at most for each unused photo.
pub fn suggest(album: Album, wanted: Set<PersonId>) -> List<Suggestion> {
  claim every suggestion in result { suggestion.swap.is_allowed(album) }
  claim every suggestion in result { not album.photos_aside.has(suggestion.swap.coming) }
  claim every suggestion in result {
    suggestion.swap.would_help(album, wanted) and suggestion.is_true_of(album)
  }

  claim every suggestion in result {
    every person: PersonId { not suggestion.swap.shortchanges(album, person) }
  }

  // No photo that could help is passed over.
  claim every swap: Swap {
    if swap.would_help(album, wanted) {
      any suggestion in result { suggestion.swap.coming == swap.coming }
    }
  }

  // Those that bring in more households with nobody on screen come first.
  claim every later, suggestion in result {
    every earlier in 0..later {
      result[earlier].new_households.size >= suggestion.new_households.size
    }
  }

  survey = Survey(album)
  unused =
    album.photos.keys().filter(photo => album.is_available(photo) and not album.reel.has(photo))
  var found = List<Suggestion>()
  for index, photo in unused {
    invariant every it in found { it.swap.would_help(album, wanted) and it.is_true_of(album) }
    invariant every swap: Swap {
      if swap.would_help(album, wanted) and unused[..index].has(swap.coming) {
        any it in found { it.swap.coming == swap.coming }
      }
    }

    if survey.best_for(album, photo, wanted) is some(best) { found.push(best) }
  }

  prove every swap: Swap {
    if swap.would_help(album, wanted) { unused.has(swap.coming) }
  }

  spec unranked = found
  ranked = found.sorted_by(suggestion => suggestion.rank())
  proof permutation_has_same_items(ranked, unranked)
  ranked
}

// Makes swaps until none would help any of the wanted people, and returns how many it made. Each
// leaves fewer people out, or as many out and fewer glimpsed, so this comes to an end.
pub fn make_all(edit album: Album, wanted: Set<PersonId>) -> Int {
  claim does_no_harm(old album, album)
  claim every swap: Swap { not swap.would_help(album, wanted) }
  claim terminates

  var count = 0
  loop {
    // No one swap does harm, and so no run of them does.
    invariant does_no_harm(old album, album)
    decreases (count_missing(album, wanted), count_short(album, wanted))

    round = suggest(album, wanted)
    if round.is_empty() { return count }

    // A full search is slow in a large album, so each round goes through all that it found. Every
    // swap changes what the next is worth, so each is weighed again in its turn.
    spec start = album
    for index, stale in round {
      invariant if index == 0 { identical(album, start) } else { is_progress(start, album, wanted) }

      fresh = Survey(album).best_for(album, stale.swap.coming, wanted) else continue
      spec before = album
      if fresh.swap.make(edit album) {
        proof helping_is_progress(before, album, fresh.swap, wanted)
        count += 1
      }
    }
  }
}
