import ./helpers {
  Birth, album_of, cuts, dance_album, lengths, music_of, older_album, shown, waltz,
}
import ./reel { CrowdedSong }

test "the first photo takes the place of the title card" {
  var album = album_of(0, [[]], [])
  expect album.caption_of(album.reel.slides[0].photo) == "Title card"
  album.put_in_show(0)
  album.put_in_show(0)
  expect shown(album) == [0] and album.reel.slides.size == 1
}

test "a photo goes into the show in order of date" {
  var album = album_of(0, [[], [], [], []], [2, 3, 4])
  album.take_out_of_show(1)
  expect lengths(album) == [5, 4]
  album.put_in_show(3)
  album.put_in_show(1)
  expect shown(album) == [0, 1, 2, 3]
}

test "sorting by date keeps each slide's length" {
  var album = album_of(0, [[], [], []], [2, 3, 4])
  album.move_slide(2, 0)
  album.move_slide(1, 1)
  expect shown(album) == [2, 1, 0]
  album.sort_by_date()
  expect shown(album) == [0, 1, 2] and lengths(album) == [2, 3, 4]
}

test "a pinned photo can't be taken out or deleted until it's unpinned" {
  var album = album_of(0, [[], []], [2, 3])
  album.set_pinned(0, true)
  album.take_out_of_show(0)
  album.delete_photo(0)
  expect shown(album) == [0, 1]
  album.set_pinned(0, false)
  album.delete_photo(0)
  expect shown(album) == [1] and lengths(album) == [5] and album.photos.keys() == [1]
}

test "a pinned photo that has no slide can be deleted" {
  var album = album_of(0, [[], []], [2])
  album.set_pinned(1, true)
  album.delete_photo(1)
  expect album.photos.keys() == [0]
}

test "a photo that's set aside loses its slide, and can't have one until it's brought back" {
  var album = album_of(2, [[0], [1], [0, 1]], [2, 3, 4])
  photos = copy album.photos
  album.set_aside(1)
  album.put_in_show(1)
  expect shown(album) == [0, 2] and lengths(album) == [5, 4] and not album.is_available(1)
  album.bring_back(1)
  expect shown(album) == [0, 2] and album.photos == photos
  album.put_in_show(1)
  expect shown(album) == [0, 1, 2]
}

test "setting aside the only slide leaves the title card" {
  var album = album_of(0, [[]], [4])
  album.set_aside(0)
  album.put_in_show(0)
  expect shown(album).is_empty() and lengths(album) == [4]
}

test "a pinned photo can be set aside only if it has no slide" {
  var album = album_of(0, [[], []], [2])
  for photo in 0..3 {
    album.set_pinned(photo, true)
    album.set_aside(photo)
  }

  expect shown(album) == [0] and album.photos_aside.keys() == [1]
}

test "a photo that takes a deleted one's id isn't set aside" {
  var album = album_of(0, [[], [], []], [2])
  for photo in [1, 2] { album.set_aside(photo) }
  album.delete_photo(2)
  album.put_photo(family.unused_id(album.photos), Photo { caption: "Lake" })
  expect album.is_available(2) and album.photos_aside.keys() == [1]
}

test "a saved album keeps what's set aside, and an older one has nothing set aside" {
  var album = album_of(2, [[0], [1], [1]], [3, 5])
  before = copy album
  album.set_aside(2)
  text = json.encode(album)
  expect json.try_decode<Album>(text) == album
  expect json.try_decode<Album>(text.replace(`,"photos_aside":[2]`, "")) == before
  expect json.decode<Album>(older_album).photos_aside.is_empty()
}

test "music with fewer beats than there are slides is refused" {
  var album = album_of(0, [[], [], []], [2, 2, 2])
  expect album.correct_songs(music_of(2)) fails CrowdedSong { position: 0, slides: 3 }
  album.correct_songs(music_of(9))
  expect lengths(album) == [3, 3, 3]
}

test "people who leave the family leave its photos" {
  var album = album_of(4, [[0, 1, 2, 3, 99]], [4])
  album.remove_person(2)
  expect album.people_in(0).keys() == [0, 1, 3]
  album.remove_household(0)
  expect album.people_in(0).keys() == [3]
}

test "a saved album reads back, unless its slides no longer fill its music" {
  album = album_of(2, [[0], [1]], [3, 5])
  text = json.encode(album)
  expect json.try_decode<Album>(text) == album
  expect json.try_decode<Album>(text.replace(`"beats":3`, `"beats":4`)) is none
  expect json.try_decode<Album>(text.replace(`"length":8000000`, `"length":9000000`)) is none
}

// The proofs take these rules for granted in every album, including one that comes from a file.
test "a saved album is refused if it breaks any of an album's rules" {
  text = json.encode(album_of(2, [[0], [1]], [3, 5]))
  for (sound, damaged) in [
    (`"beats":3},{"photo":1,"beats":5`, `"beats":0},{"photo":1,"beats":8`),
    (`{"photo":0,"beats":3},{"photo":1,"beats":5}`, ""),
    (`"photo":1`, `"photo":0`),
    (`"photo":1`, `"photo":7`),
    (`"people":[1]`, `"people":[7]`),
    (`"Person 1","household":0`, `"Person 1","household":7`),
    (`"first_beat":0`, `"first_beat":1`),
    (`"beat_length":1000000`, `"beat_length":0`),
    (`{"length":8000000,"beat_length":1000000,"first_beat":0}`, ""),
    (`"good_look":1000000`, `"good_look":-1`),
    (`"photos_aside":[]`, `"photos_aside":[1]`),
    (`"photos_aside":[]`, `"photos_aside":[7]`),
  ] {
    expect text.contains(sound)
    expect json.try_decode<Album>(text.replace(sound, damaged)) is none
  }
}

test "a saved album keeps all of its songs, unless they last over an hour" {
  text = json.encode(dance_album())
  expect json.try_decode<Album>(text) == dance_album()
  for (delay, is_read) in [(3_586_300_000, true), (3_586_300_001, false)] {
    delayed = text
      .replace(`"length":4400000`, "\"length\":{4_400_000 + delay}")
      .replace(`"first_beat":200000`, "\"first_beat\":{200_000 + delay}")
    expect (json.try_decode<Album>(delayed) is not none) == is_read
  }
}

test "an album that was saved with one song opens with the same cuts, unless it's damaged" {
  album = json.try_decode<Album>(older_album) else panic("it should open")
  expect album.music.songs == [waltz] and cuts(album) == [4500]
  expect album.title == "Old" and album.good_look == 2 * second
  expect album.is_pinned(1) and album.shows(1)
  for (sound, damaged) in [
    (`"length":9300000`, `"length":9500000`),
    (`"photo":1`, `"photo":7`),
    (`"people":[1]`, `"people":[7]`),
  ] {
    expect older_album.contains(sound)
    expect json.try_decode<Album>(older_album.replace(sound, damaged)) is none
  }
}

type Dates = List<Birth> where it.size <= 8

test "sorting leaves photos of one date in the order that they were given" (dates: Dates) {
  var album = album_of(0, dates.map(_ => List<Int>()), List.filled_by(dates.size, i => i + 1))
  for id, date in dates {
    album.put_photo(id, Photo {
      caption: "Photo {id}",
      taken: date.year.map(year => Taken { year }),
    })

    album.move_slide(id, 0)
  }

  given = shown(album)
  album.sort_by_date()
  expect shown(album)
    == [Birth.early, :late, :unknown].flat_map(date => given.filter(id => dates[id] == date))
}
