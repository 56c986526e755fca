import ./helpers { album_of, lengths, shown }
import ./music { second }

// Person 0 is on both slides, and person 1 only on the second.
fn example() -> Album { album_of(3, [[0], [0, 1], [2], [1, 2]], [3, 5]) }

test "a swap changes the photo, and keeps the cuts" {
  var album = example()
  expect Swap { leaving: 0, coming: 2 }.make(edit album)
  expect shown(album) == [2, 1] and lengths(album) == [3, 5]
}

test "someone's only photo stays, unless they're in its replacement" {
  expect not Swap { leaving: 1, coming: 2 }.is_safe(example())
  expect Swap { leaving: 1, coming: 3 }.is_safe(example())
}

test "someone's only slide may leave them a good look, or as much time as before, and no less" {
  for (leaving, coming, good_look, is_safe) in [
    (1, 4, second, true),
    (1, 5, second, false),
    (1, 5, second / 2, true),
    (1, 4, second + 500, true),
    (1, 4, second + 501, false),
    (5, 5, second, true),
    (6, 5, second, true),
    (5, 6, second, false),
  ] {
    // Person 0 is in both photos, and the others are also on a slide of their own.
    crowds = [leaving, coming].map(size => List.filled_by(size, person => person))
    var album = album_of(6, [crowds[0], [1, 2, 3, 4, 5], crowds[1]], [4, 1])
    album.good_look = good_look
    expect Swap { leaving: 0, coming: 2 }.is_safe(album) == is_safe
  }
}

test "a pinned photo stays" {
  var album = example()
  album.set_pinned(0, true)
  expect not Swap { leaving: 0, coming: 2 }.make(edit album)
}

test "a photo that's set aside isn't swapped in" {
  var album = example()
  album.set_aside(2)
  expect not Swap { leaving: 0, coming: 2 }.make(edit album) and shown(album) == [0, 1]
}

test "a swap that was safe is refused once another has made it harmful" {
  var album = example()
  late = Swap { leaving: 1, coming: 3 }
  expect late.is_safe(album)
  Swap { leaving: 0, coming: 2 }.make(edit album)
  expect not late.make(edit album)
}

test "a swap needs a slide, and a listed photo that isn't in the show" {
  for (leaving, coming) in [(2, 3), (0, 1), (0, 99)] {
    expect not Swap { leaving, coming }.is_safe(example())
  }
}
