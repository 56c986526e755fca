// When no swap is safe, the people who are left out can still be given slides of their own, at the
// cost of beats from the longest. From a title card, this makes a whole first cut.
import ./album { Album }
import ./family { PersonId }
import ./reel { PhotoId }

// Adds the photo with the most missing people, again and again, until none of the wanted people
// could be added or no beat is left to spare.
pub fn squeeze_in(edit album: Album, wanted: Set<PersonId>) {
  claim album.music == old album.music
  claim every photo: PhotoId {
    if (old album).reel.has(photo) { album.reel.has(photo) }
  }

  var missing = wanted.filter(person => not album.shows(person))
  loop {
    best = album.photos.keys().max_by(photo => gain(album, photo, missing)) else return
    if gain(album, best, missing) == 0 { return }
    album.put_in_show(best) catch _ { return }
    missing.remove_all(album.people_in(best))
  }
}

fn gain(album: Album, photo: PhotoId, missing: Set<PersonId>) -> Int {
  album.people_in(photo).count(person => missing.has(person))
}
