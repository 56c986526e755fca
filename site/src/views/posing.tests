import ../rules/helpers { album_of }

test "a caption's words choose the setting" {
  expect setting_of(Photo { caption: "A day at the Beach" }) == :shore
  expect setting_of(Photo { caption: "Ann's wedding" }) == :garden
}

test "everyone in a photo stands on its card" (count: u8) {
  album = album_of(count, [List.filled_by(count, id => id)], [])
  figures = figures_in(album.photos[0], album.family)
  expect figures.map(figure => figure.person) == album.photos[0].people.keys()
  expect figures.all(figure => 0.0 < figure.x < card_width and 0.0 < figure.y < 100.0)
}
