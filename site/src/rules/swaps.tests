import ./helpers { album_of, lengths, shown }

// Person 0 is on both slides, and person 1 only on the second.
fn example() -> Album { album_of(3, [[0], [0, 1], [2], [1, 2]], [3, 5]) }

test "a swap changes the photo, and keeps the cuts" {
  var album = example()
  expect Swap { leaving: 0, coming: 2 }.make(edit album)
  expect shown(album) == [2, 1] and lengths(album) == [3, 5]
}

test "someone's only photo stays, unless they're in its replacement" {
  expect not Swap { leaving: 1, coming: 2 }.is_safe(example())
  expect Swap { leaving: 1, coming: 3 }.is_safe(example())
}

test "a pinned photo stays" {
  var album = example()
  album.set_pinned(0, true)
  expect not Swap { leaving: 0, coming: 2 }.make(edit album)
}

test "a swap that was safe is refused once another has made it harmful" {
  var album = example()
  late = Swap { leaving: 1, coming: 3 }
  expect late.is_safe(album)
  Swap { leaving: 0, coming: 2 }.make(edit album)
  expect not late.make(edit album)
}

test "a swap needs a slide, and a listed photo that isn't in the show" {
  for (leaving, coming) in [(2, 3), (0, 1), (0, 99)] {
    expect not Swap { leaving, coming }.is_safe(example())
  }
}
