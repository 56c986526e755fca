import ./helpers { album_of, dance_album, shown, trim }
import ./music { Music, Song, second }
import ./photo { Photo }
import ./screen_time { Census, Standing }

fn everyone(album: Album) -> Set<PersonId> { Set.of(album.family.people.keys()) }
fn swaps_for(album: Album) -> List<Swap> { suggest(album, everyone(album)).map(it => it.swap) }

test "a household that's missing altogether comes before a larger gain" {
  album = album_of(6, [[0, 2], [0, 2], [1, 3], [4]], [4, 4])
  found = suggest(album, everyone(album))
  expect found.map(it => (it.swap.coming, it.brings_in, it.new_households))
    == [(3, [4], [2]), (2, [1, 3], [])]
}

test "of equal slides, the one nearest in date is offered" {
  expect swaps_for(album_of(2, [[0], [0], [0], [1]], [2, 2, 2])) == [Swap { leaving: 2, coming: 3 }]
}

test "nothing is suggested if every slide is pinned or is someone's only one" {
  var album = album_of(3, [[0], [0, 1], [2]], [4, 4])
  expect swaps_for(album) == [Swap { leaving: 0, coming: 2 }]
  album.set_pinned(0, true)
  expect swaps_for(album).is_empty()
}

test "a suggestion says who would drop to a glimpse" {
  album = album_of(4, [[0], [0, 1, 2], [3]], [4, 1])
  expect suggest(album, everyone(album)).map(it => (it.brings_in, it.dims)) == [([3], [0])]
}

test "only swaps for the wanted people are suggested" {
  album = album_of(3, [[0], [0], [1], [2]], [2, 2])
  expect suggest(album, Set.of([2])).map(it => it.swap.coming) == [3]
}

test "a swap is judged by its slide's seconds, and not its beats" {
  var album = dance_album()
  expect swaps_for(album) == [Swap { leaving: 0, coming: 4 }]
  expect not Swap { leaving: 3, coming: 5 }.make(edit album)
  expect Swap { leaving: 0, coming: 4 }.make(edit album)
  expect Census(album).time_of(0) == 1_125_000
}

type Someone = Int where 0 <= it < 8
type Length = Int where 1 <= it <= 4
data Shot { people: List<Someone>, length: Length, is_pinned: Bool, is_set_aside: Bool }
type Shots = List<Shot> where it.size <= 12

// About half of the shots are slides, and some of the others are set aside.
fn album_from(shots: [Shot]) -> Album {
  photos = shots.map(shot => shot.people.map(person => Int(person)))
  var album = album_of(8, photos, shots[..shots.size / 2].map(shot => Int(shot.length)))
  for id, shot in shots {
    album.set_pinned(id, shot.is_pinned)
    if shot.is_set_aside and not shown(album).has(id) { album.set_aside(id) }
  }

  album
}

fn who_went(before: Album, after: Album, from: [Standing], to: [Standing]) -> List<PersonId> {
  (was, now) = (Census(before), Census(after))
  before.family.people.keys()
    .filter(it => from.has(was.standing_of(it)) and to.has(now.standing_of(it)))
}

// README.md's rule, by counting heads on a slide whose beats last a second each.
fn is_allowed(album: Album, slide: Slide, coming: PhotoId) -> Bool {
  if album.is_pinned(slide.photo) or shown(album).has(coming) { return false }
  if album.photos_aside.has(coming) { return false }
  (before, after) = (album.people_in(slide.photo), album.people_in(coming))
  has_good_look = slide.beats * second >= (album.good_look - 500) * after.size
  before.all(
    person => shown(album).count(photo => album.people_in(photo).has(person)) > 1
      or (after.has(person) and (has_good_look or after.size <= before.size))
  )
}

// The slow way: make every swap that's allowed, and measure the whole show again.
fn photos_that_could_help(album: Album) -> List<PhotoId> {
  album.photos.keys().filter(coming => album.reel.slides.any(slide => {
    var after = copy album
    if not is_allowed(album, slide, coming) { return false }
    Swap { leaving: slide.photo, coming }.make(edit after)
    brings_in = who_went(album, after, [:left_out], [:glimpsed, :seen])
    lifts = who_went(album, after, [:glimpsed], [:seen])
    dims = who_went(album, after, [:seen], [:glimpsed])
    not brings_in.is_empty() or (not lifts.is_empty() and dims.is_empty())
  }))
}

test "every photo that could help is suggested, and does what its suggestion says" (shots: Shots) {
  album = album_from(shots)
  found = suggest(album, everyone(album))
  expect found.map(it => it.swap.coming).sorted() == photos_that_could_help(album)
  for suggestion in found {
    var after = copy album
    expect suggestion.swap.make(edit after)
    expect suggestion.brings_in.sorted() == who_went(album, after, [:left_out], [:glimpsed, :seen])
    expect suggestion.lifts.sorted() == who_went(album, after, [:glimpsed], [:seen])
    expect suggestion.dims.sorted() == who_went(album, after, [:seen], [:glimpsed])
  }
}

test "a swap is made just if it's allowed, at any limit of a good look" (
  shots: Shots,
  half_seconds: Length,
) {
  var album = album_from(shots)
  album.good_look = half_seconds * second / 2
  for slide in album.reel.slides {
    for coming in album.photos.keys() {
      var after = copy album
      expect Swap { leaving: slide.photo, coming }.make(edit after)
        == is_allowed(album, slide, coming)
    }
  }

  expect swaps_for(album).map(it => it.coming).sorted() == photos_that_could_help(album)
}

test "making every swap leaves none that would help" (shots: Shots) {
  var album = album_from(shots)
  _ = make_all(edit album, everyone(album))
  expect photos_that_could_help(album).is_empty()
}

test "two swaps that each look safe don't take both of someone's slides" {
  var album = album_of(3, [[0], [0], [1], [2]], [2, 2])
  expect swaps_for(album).size == 2
  expect make_all(edit album, everyone(album)) == 1
  expect shown(album) == [0, 3]
}

type Tempo = Int where 40 <= it <= 240
type Crowd = Int where 1 <= it <= 12
type Slides = Int where 1 <= it <= 6

test "a good look that's exact at the tempo as it was typed is seen, offered and not warned of" (
  tempo: Tempo,
  crowd: Crowd,
  slides: Slides,
) {
  // The crowd's slides last a minute for each of them, so each has a minute in all.
  total = tempo * crowd
  lengths = List.filled_by(slides, i => total / slides + if i < total % slides { 1 } else { 0 })
  people = List.filled_by(crowd, person => person)
  var album = album_of(crowd, List.filled(slides + 1, people) + [[]], List.filled(slides, 1))
  beat = music.beat_length_at(F64(tempo)) else panic("that's a tempo")
  album.correct_songs(Music(Song.of(total * beat, beat) else panic("that's under an hour")))
  trim(edit album, lengths)
  album.good_look = 60 * second
  expect people.all(person => Census(album).standing_of(person) == :seen)

  // The first slide goes to a photo of nobody, and then back to one of them all.
  var emptied = copy album
  emptied.put_photo(0, emptied.photos[slides + 1])
  found = suggest(emptied, everyone(album))
  expect found.map(it => (it.swap, it.helped(), it.dims))
    == [(Swap { leaving: 0, coming: slides }, people, [])]

  // Someone who has that slide alone may give it up for a place in the crowd.
  var alone = copy album
  alone.put_photo(0, Photo { caption: "Alone", people: Set.of([0]) })
  expect Swap { leaving: 0, coming: slides }.is_safe(alone)
  expect suggest(alone, everyone(album)).all(it => it.dims.is_empty())
}
