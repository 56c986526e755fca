test "a date can be a year, a month or a day" {
  expect ["1962", " 1962-7 ", "1962-07-04"].map(text => Taken.read(text)?.in_words() else "?")
    == ["1962", "July 1962", "July 4, 1962"]
  expect Taken.read("1962-7-4")?.digits() == "1962-07-04"
}

test "a date that never was is refused" {
  for text in ["", "62", "1962-13", "1962-02-30", "1962-07-04-01", "summer", "-1962", "1962-"] {
    expect Taken.read(text) is none
  }
}

test "photos sort by date, with the undated last" {
  photos = ["", "1962-07-04", "1963", "1962", "1962-10"].map(date => Photo {
    caption: date,
    taken: Taken.read(date),
  })

  expect photos.sorted_by(photo => photo.date_order()).map(photo => photo.caption)
    == ["1962", "1962-07-04", "1962-10", "1963", ""]
}
