// Small albums for the tests of the rules.
import ./album { Album }
import ./family { Household, Person }
import ./music { Music, second }
import ./photo { Photo, Taken }

pub fn music_of(seconds: Int) -> Music {
  Music.of(seconds * second, second) else panic("that isn't a length of music")
}

// Each beat lasts a second. Photo n has the people in `photos[n]` and was taken in 1950 + n, and
// the first few photos are the slides, with these lengths. Person n lives in household n / 2.
pub fn album_of(people: Int, photos: [List<Int>], lengths: [Int]) -> Album {
  var made = Album("Test", music_of(max(lengths.sum(), 1)))
  for id in 0..people {
    made.put_household(id / 2, Household { name: "House {id / 2}" })
    made.put_person(id, Person { name: "Person {id}", household: id / 2 })
  }

  for id, tagged in photos {
    taken = Taken.read("{1950 + id}")
    made.put_photo(id, Photo { caption: "Photo {id}", taken, people: Set.of(tagged) })
    if id < lengths.size {
      made.put_in_show(id) catch _ { panic("each slide has a beat") }
    }
  }

  // Every spare beat is pushed to the last slide, and then each slide takes what it needs.
  for id in 0..lengths.size { made.move_cut(id, -made.reel.beats) }
  for id in reverse 0..lengths.size {
    made.move_cut(id, lengths[..id + 1].sum() - made.reel.start_of(id + 1))
  }

  made
}

pub fn lengths(of: Album) -> List<Int> { of.reel.slides.map(slide => slide.beats) }
pub fn shown(of: Album) -> List<Int> { of.reel.slides.filter_map(slide => slide.photo) }
