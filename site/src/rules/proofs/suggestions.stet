// Why the search's shortcuts give the same answers as trying every swap.
part of suggestions

spec fn Opening.is_of(self, album: Album) -> Bool {
  position = album.reel.position_of(@photo) else return false
  not album.is_pinned(@photo)
    and @time == time_played(album, position, album.reel.beats)
    and identical(@people, album.people_in(@photo))
    and every person: PersonId {
      @dependents.has(person) == (@people.has(person) and depends_on(album, person, @photo))
    }
}

spec fn Survey.knows_who_is_in(self, album: Album) -> Bool {
  (every household: HouseholdId {
    @households_shown.has(household) == is_represented(album, household)
  })
    and every person: PersonId {
      @times.has(person) == album.shows(person)
        and (@times.get(person) else 0) == time_in_all(album, person)
    }
}

// It has everyone's time, and an opening for each slide that isn't pinned.
spec fn Survey.is_of(self, album: Album) -> Bool {
  @knows_who_is_in(album)
    and (every opening in @openings { opening.is_of(album) })
    and every slide in album.reel.slides {
      album.is_pinned(slide.photo) or any opening in @openings { opening.photo == slide.photo }
    }
}

spec fn slides_with(album: Album, slides: [Slide], person: PersonId) -> Int {
  slides.count(
    slide => slide.photo is some(id)
      and album.photos.has(id)
      and album.photos[id].people.has(person)
  )
}

proof fn is_counted_once(album: Album, position: Size, person: PersonId) {
  require position < album.reel.slides.size
  require album.people_in(album.reel.slides[position].photo).has(person)
  claim (slides_with(album, album.reel.slides, person) == 1)
    == depends_on(album, person, album.reel.slides[position].photo)

  spec others = album.reel.slides.without(position)

  // This slide counts once, so the count is one just if no other has them.
  prove slides_with(album, album.reel.slides, person) == 1 + slides_with(album, others, person)
  prove (slides_with(album, others, person) == 0)
    == every slide in others { not album.people_in(slide.photo).has(person) }
}

proof fn is_safe_just_when(album: Album, opening: Opening, coming: PhotoId) {
  require opening.is_of(album)

  spec swap = Swap { leaving: opening.photo, coming }
  spec arriving = album.people_in(coming)
  spec keeps_all = (every person in opening.dependents { arriving.has(person) })
    and (opening.dependents.is_empty()
      or is_fair_trade(album, opening.time, opening.people.size, arriving.size))
  claim swap.is_allowed(album)
    == (album.is_available(coming) and not album.reel.has(coming) and keeps_all)

  prove every person in opening.dependents { opening.dependents.has(person) }
  prove every person in opening.dependents {
    opening.people.has(person) and depends_on(album, person, opening.photo)
  }

  spec position = album.reel.position_of(opening.photo) else 0
  spec is_fair = is_fair_trade(album, opening.time, opening.people.size, arriving.size)
  prove every person: PersonId {
    if swap.shortchanges(album, person) { opening.dependents.has(person) }
  } by {
    swaps.shortchanges_just_when(swap, album, position, person)
  }

  prove every person in opening.dependents {
    if arriving.has(person) { swap.shortchanges(album, person) == not is_fair }
  } by {
    swaps.shortchanges_just_when(swap, album, position, person)
  }

  prove if not opening.dependents.is_empty() { opening.dependents.has(opening.dependents[0]) }
  prove if swap.is_allowed(album) { keeps_all }
}

proof fn only_arrivals_gain(album: Album, swap: Swap, person: PersonId) {
  claim album.people_in(swap.coming).has(person)
    or swap.time_after(album, person) <= time_in_all(album, person)
}

spec fn count_missing(album: Album, wanted: Set<PersonId>) -> Int {
  opaque

  claim result >= 0

  wanted.keys().count(person => not album.shows(person))
}

spec fn count_short(album: Album, wanted: Set<PersonId>) -> Int {
  opaque

  claim result >= 0

  wanted.keys()
    .count(person => album.shows(person) and time_in_all(album, person) < album.least_look())
}

// Fewer of the wanted people are left out, or as many are and fewer are only glimpsed.
spec fn is_progress(before: Album, after: Album, wanted: Set<PersonId>) -> Bool {
  (was, now) = (count_missing(before, wanted), count_missing(after, wanted))
  now < was or (now == was and count_short(after, wanted) < count_short(before, wanted))
}

proof fn helping_is_progress(before: Album, after: Album, swap: Swap, wanted: Set<PersonId>) {
  require swap.would_help(before, wanted) and after.good_look == before.good_look
  require every person: PersonId {
    after.shows(person) == (before.shows(person) or before.people_in(swap.coming).has(person))
  }

  require every person: PersonId {
    time_in_all(after, person) == swap.time_after(before, person)
  }

  claim is_progress(before, after, wanted)

  if any person in wanted { swap.brings_in(before, person) } {
    fewer_pass(wanted.keys(), person => not after.shows(person), person => not before.shows(person))
  } else {
    // It brings in nobody who's wanted, so it gives someone a good look and costs nobody theirs.
    prove every person: PersonId { not swap.dims(before, person) }
    fewer_pass(
      wanted.keys(),
      person => after.shows(person) and time_in_all(after, person) < after.least_look(),
      person => before.shows(person) and time_in_all(before, person) < before.least_look(),
    )
  }
}

proof fn fewer_pass(people: [PersonId], narrow: fn(PersonId) -> Bool, wide: fn(PersonId) -> Bool) {
  require every person in people {
    if narrow(person) { wide(person) }
  }

  require any person in people { wide(person) and not narrow(person) }
  claim people.count(narrow) < people.count(wide)
}
