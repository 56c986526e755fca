// What a swap may and may not do. Finding good ones is the job of suggestions.stet.
import ./album { Album, same_but_for_slides }
import ./family { PersonId }
import ./reel { PhotoId }
import ./screen_time {
  one_share_changes, one_share_is_all, share, share_in, time_in_all, time_played,
}

// It names the photo that leaves, and not its position, so it still means the same if slides move.
pub data Swap { leaving: PhotoId?, coming: PhotoId }

// Whether going from one album to the other has cost nobody their place, and moved no cut.
pub spec fn does_no_harm(before: Album, after: Album) -> Bool {
  keeps_people = every person: PersonId {
    if before.shows(person) { after.shows(person) }
  }

  keeps_pins = every photo: PhotoId {
    if before.is_pinned(photo) and before.reel.has(photo) {
      after.is_pinned(photo) and after.reel.has(photo)
    }
  }

  keeps_cuts = after.music == before.music
    and after.reel.slides.size == before.reel.slides.size
    and every i in 0..before.reel.slides.size {
      after.reel.slides[i].beats == before.reel.slides[i].beats
    }

  keeps_people and keeps_pins and keeps_cuts
}

// The time that a person would have in all, once the swap was made.
pub spec fn Swap.time_after(self, album: Album, person: PersonId) -> Int {
  position = album.reel.position_of(@leaving) else return time_in_all(album, person)
  time = time_played(album, position, album.reel.beats)
  time_in_all(album, person)
    - share_in(album, @leaving, person, time)
    + share_in(album, @coming, person, time)
}

pub spec fn Swap.brings_in(self, album: Album, person: PersonId) -> Bool {
  not album.shows(person) and album.people_in(@coming).has(person)
}

pub spec fn Swap.lifts(self, album: Album, person: PersonId) -> Bool {
  album.shows(person)
    and time_in_all(album, person) < album.least_look() <= @time_after(album, person)
}

pub spec fn Swap.dims(self, album: Album, person: PersonId) -> Bool {
  album.shows(person)
    and @time_after(album, person) < album.least_look() <= time_in_all(album, person)
}

// It replaces the person's only slide, and leaves them both short of a good look and with less time
// than before.
pub spec fn Swap.shortchanges(self, album: Album, person: PersonId) -> Bool {
  opaque
  depends_on(album, person, @leaving)
    and @time_after(album, person) < album.least_look()
    and @time_after(album, person) < time_in_all(album, person)
}

// It can be made, takes no pinned slide, and neither drops nor shortchanges anyone.
pub spec fn Swap.is_allowed(self, album: Album) -> Bool {
  opaque
  is_possible = album.photos.has(@coming)
    and not album.photos_aside.has(@coming)
    and (every slide in album.reel.slides { slide.photo != @coming })
    and (any slide in album.reel.slides { slide.photo == @leaving })
  loses_someone = any person: PersonId {
    album.shows(person)
      and not album.people_in(@coming).has(person)
      and every slide in album.reel.slides {
        slide.photo == @leaving or not album.people_in(slide.photo).has(person)
      }
  }

  shortchanges_someone = any person: PersonId { @shortchanges(album, person) }
  is_possible and not album.is_pinned(@leaving) and not loses_someone and not shortchanges_someone
}

// It brings in someone who's wanted, or gives them a good look without costing anyone theirs.
pub spec fn Swap.would_help(self, album: Album, wanted: Set<PersonId>) -> Bool {
  opaque

  claim if result { @is_allowed(album) }

  brings_in = any person in wanted { @brings_in(album, person) }
  lifts = any person in wanted { @lifts(album, person) }
  dims = any person: PersonId { @dims(album, person) }
  @is_allowed(album) and (brings_in or (lifts and not dims))
}

// Whether the person is on no slide but this photo's.
pub fn depends_on(album: Album, person: PersonId, photo: PhotoId?) -> Bool {
  claim result == every slide in album.reel.slides {
    if album.people_in(slide.photo).has(person) { slide.photo == photo }
  }

  not album.reel.slides.any(
    slide => slide.photo != photo and album.people_in(slide.photo).has(person)
  )
}

// Whether someone whose only slide lasts this long can go from one crowd on it to another.
pub fn is_fair_trade(album: Album, time: Int, from_crowd: Size, to_crowd: Size) -> Bool {
  share(time, to_crowd) >= min(album.least_look(), share(time, from_crowd))
}

// So whether a swap shortchanges someone can be told from its two photos alone.
pub proof fn shortchanges_just_when(swap: Swap, album: Album, position: Size, person: PersonId) {
  require album.reel.position_of(swap.leaving) == position

  spec departing = album.people_in(swap.leaving)
  spec arriving = album.people_in(swap.coming)
  spec time = time_played(album, position, album.reel.beats)
  claim if swap.shortchanges(album, person) {
    departing.has(person) and depends_on(album, person, swap.leaving)
  }

  claim if departing.has(person)
      and depends_on(album, person, swap.leaving)
      and arriving.has(person) {
    swap.shortchanges(album, person)
      == not is_fair_trade(album, time, departing.size, arriving.size)
  }

  if depends_on(album, person, swap.leaving) {
    one_share_is_all(album, position, album.reel.slides.size, person)
  }
}

// Someone's only photo may go if they're also in the one that replaces it, and would then have a
// good look or as much time as before.
pub fn Swap.is_safe(self, album: Album) -> Bool {
  // No swap is refused without cause.
  claim result == @is_allowed(album)

  position = album.reel.position_of(@leaving) else return false
  (departing, arriving) = (album.people_in(@leaving), album.people_in(@coming))
  time = album.reel.time_on_screen(position, album.music)
  is_fair = is_fair_trade(album, time, departing.size, arriving.size)
  prove time == time_played(album, position, album.reel.beats)
  prove every person: PersonId {
    if @shortchanges(album, person) {
      departing.has(person) and depends_on(album, person, @leaving)
    }
  } by {
    shortchanges_just_when(self, album, position, person)
  }

  prove every person in departing {
    if depends_on(album, person, @leaving) and arriving.has(person) {
      @shortchanges(album, person) == not is_fair
    }
  } by {
    shortchanges_just_when(self, album, position, person)
  }

  not album.is_pinned(@leaving)
    and album.is_available(@coming)
    and not album.reel.has(@coming)
    and departing.all(
      person => (arriving.has(person) and is_fair) or not depends_on(album, person, @leaving)
    )
}

// Returns false, and changes nothing, if the swap isn't safe for the album as it is now.
pub fn Swap.make(self, edit album: Album) -> ignorable Bool {
  claim does_no_harm(old album, album)
  claim result == @is_allowed(old album)
  claim if result { album.reel.has(@coming) } else { identical(album, old album) }
  claim same_but_for_slides(old album, album)
  claim if result {
    every person: PersonId {
      album.shows(person) == (old album.shows(person) or album.people_in(@coming).has(person))
    }
  }

  claim if result {
    every person: PersonId { time_in_all(album, person) == @time_after(old album, person) }
  }

  // Whoever had only that slide has a good look, or no less time than before.
  claim every person: PersonId {
    if depends_on(old album, person, @leaving) {
      time_in_all(album, person) >= min(album.least_look(), time_in_all(old album, person))
    }
  }

  if not @is_safe(album) { return false }
  position = album.reel.position_of(@leaving) else panic("a safe swap has a slide")
  album.replace_slide(position, @coming)
  prove every person: PersonId { time_in_all(album, person) == @time_after(old album, person) } by {
    one_share_changes(old album, album, position, album.reel.slides.size, person)
  }

  true
}
