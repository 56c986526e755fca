import ./helpers { album_of, lengths, shown }

test "the photos with the most missing people are added, in order of date" {
  var album = album_of(5, [[0], [1], [3], [1, 2, 0]], [8])
  squeeze_in(edit album, Set.of([0, 1, 2, 3, 4]))
  expect shown(album) == [0, 2, 3] and lengths(album).sum() == 8
}

test "it stops when every slide is down to a beat" {
  var album = album_of(4, [[0], [1], [2, 3]], [2])
  squeeze_in(edit album, Set.of([1, 2, 3]))
  expect shown(album) == [0, 2] and lengths(album) == [1, 1]
}

test "a photo that's set aside is passed over, even if that leaves someone out" {
  var album = album_of(4, [[0], [1, 2, 3], [1], [2]], [8])
  album.set_aside(1)
  squeeze_in(edit album, Set.of([1, 2, 3]))
  expect shown(album) == [0, 2, 3] and lengths(album).sum() == 8
}
