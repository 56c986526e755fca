// When no swap is safe, the people who are left out can still be given slides of their own, at the
// cost of beats from the longest. From a title card, this makes a whole first cut.
import ./album { Album, same_but_for_slides }
import ./family { PersonId }
import ./reel { PhotoId }

// Adds the photo with the most missing people, again and again, until none of the wanted people
// could be added or no beat is left to spare.
pub fn squeeze_in(edit album: Album, wanted: Set<PersonId>) {
  claim album.music == old album.music
  claim every photo: PhotoId {
    if (old album).reel.has(photo) { album.reel.has(photo) }
  }

  claim same_but_for_slides(old album, album)

  // Unless every slide is down to a beat, each wanted person is then in the show, if they're in a
  // photo that isn't set aside.
  claim album.reel.slides.size == album.reel.beats or every person in wanted {
    album.shows(person) or every id, photo in album.photos {
      album.photos_aside.has(id) or not photo.people.has(person)
    }
  }

  claim terminates

  available = album.photos.keys().filter(photo => album.is_available(photo))
  var missing = wanted.filter(person => not album.shows(person))
  loop {
    invariant every person in wanted { missing.has(person) or album.shows(person) }
    decreases missing.size

    best = available.max_by(photo => gain(album, photo, missing)) else return
    if gain(album, best, missing) == 0 { return }
    album.put_in_show(best) catch _ { return }
    missing.remove_all(album.people_in(best))
  }
}

fn gain(album: Album, photo: PhotoId, missing: Set<PersonId>) -> Int {
  claim result >= 0
  claim (result > 0) == any person in missing { album.people_in(photo).has(person) }

  album.people_in(photo).count(person => missing.has(person))
}
