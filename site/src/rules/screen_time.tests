import ./helpers { album_of, dance_album }

// Person 4 is only in a photo that has no slide, and person 5 is in none.
fn example() -> Album { album_of(6, [[0], [0, 1, 2, 3], [1], [4]], [4, 2, 3]) }

test "a slide's time is shared among the people in it" {
  census = Census(example())
  expect [0, 1, 2, 3, 4].map(person => census.time_of(person))
    == [4_500_000, 3_500_000, 500_000, 500_000, 0]
}

test "part of the way through, only the beats so far count" {
  expect measure(example(), 0).is_empty()
  expect measure(example(), 4).keys() == [0]
  expect measure(example(), 5).values() == [4_250_000, 250_000, 250_000, 250_000]
}

test "people in no photo are told apart from those who are left out" {
  census = Census(example())
  expect [0, 2, 4, 5].map(person => census.standing_of(person))
    == [:seen, :glimpsed, :left_out, :unphotographed]
  expect census.unphotographed == [5]
}

test "someone is left out only while a photo of them isn't set aside" {
  var album = example()
  album.set_aside(3)
  album.set_aside(2)
  expect [1, 4, 5].map(person => Census(album).standing_of(person))
    == [:seen, :set_aside, :unphotographed]
  album.set_aside(1)
  album.bring_back(2)
  expect [1, 2].map(person => Census(album).standing_of(person)) == [:left_out, :set_aside]
}

test "exactly a good look is enough, to the nearest thousandth of a second" {
  var album = example()
  album.good_look = each(500_000, 500_500)
  expect Census(album).standing_of(2) == :seen
  album.good_look = 500_501
  expect Census(album).standing_of(2) == :glimpsed
}

test "screen time goes by seconds, whichever songs a slide is in" {
  var album = dance_album()
  expect measure(album, 16).values() == [4_500_000, 5_000_000, 666_667, 666_667, 666_667, 2_200_000]
  album.move_cut(1, -1)
  expect Census(album).time_of(2) == 1_333_334
  expect [7, 8, 9].map(line => measure(album, line).get(2) else 0) == [0, 666_667, 833_334]
}
