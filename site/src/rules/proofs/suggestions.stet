// Why the search's shortcuts give the same answers as trying every swap.
part of suggestions

spec fn Opening.is_of(self, album: Album) -> Bool {
  position = album.reel.position_of(@photo) else return false
  not album.is_pinned(@photo)
    and @time == time_played(album, position, album.reel.beats)
    and identical(@people, album.people_in(@photo))
    and every person: PersonId {
      @dependents.has(person) == (@people.has(person) and depends_on(album, person, @photo))
    }
}

spec fn Survey.has_times_of(self, album: Album) -> Bool {
  every person: PersonId {
    @times.has(person) == album.shows(person)
      and (@times.get(person) else 0) == time_in_all(album, person)
  }
}

// It has everyone's time, and an opening for each slide that isn't pinned.
spec fn Survey.is_of(self, album: Album) -> Bool {
  @has_times_of(album)
    and (every opening in @openings { opening.is_of(album) })
    and every slide in album.reel.slides {
      album.is_pinned(slide.photo) or any opening in @openings { opening.photo == slide.photo }
    }
}

spec fn slides_with(album: Album, slides: [Slide], person: PersonId) -> Int {
  slides.count(
    slide => slide.photo is some(id)
      and album.photos.has(id)
      and album.photos[id].people.has(person)
  )
}

proof fn is_counted_once(album: Album, position: Size, person: PersonId) {
  require position < album.reel.slides.size
  require album.people_in(album.reel.slides[position].photo).has(person)
  claim (slides_with(album, album.reel.slides, person) == 1)
    == depends_on(album, person, album.reel.slides[position].photo)

  spec others = album.reel.slides.without(position)
  prove slides_with(album, album.reel.slides, person) == 1 + slides_with(album, others, person)
  prove (slides_with(album, others, person) == 0)
    == every slide in others { not album.people_in(slide.photo).has(person) }
}

proof fn is_safe_just_when(album: Album, opening: Opening, coming: PhotoId) {
  require opening.is_of(album)

  spec swap = Swap { leaving: opening.photo, coming }
  spec keeps_all = every person in opening.dependents { album.people_in(coming).has(person) }
  claim swap.is_safe(album)
    == (album.photos.has(coming) and not album.reel.has(coming) and keeps_all)

  prove every person in opening.dependents { opening.dependents.has(person) }
  prove every person in opening.dependents {
    opening.people.has(person) and depends_on(album, person, opening.photo)
  }

  prove if swap.is_safe(album) { keeps_all }
}
