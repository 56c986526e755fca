// A sheet of photos.
part of sheets

spec fn is_same_photo(a: Photo, b: Photo) -> Bool {
  a.caption == b.caption and a.taken == b.taken and a.people == b.people
}

spec fn is_from(listed: Photo, family: Family, rows: [Row]) -> Bool {
  any row in rows {
    photo_in(family, row) returns photo and is_same_photo(listed, photo)
  }
}

// Each row's photo is listed, with its caption, date and people.
spec fn has_photos(album: Album, rows: [Row]) -> Bool {
  every row in rows {
    photo_in(album.family, row) returns photo
      and any _, listed in album.photos { is_same_photo(listed, photo) }
  }
}

// A photo that was listed before this sheet, with the same people and date, isn't added again.
fn add_photos(edit album: Album, rows: [Row], before: Album) {
  proved require identical(album, before)
  claim identical(album.family, before.family) and identical(album.reel, before.reel)
  claim every id, listed in before.photos { album.photos.get(id) == listed }
  claim succeeds == every row in rows { is_sound_photo(before.family, row) }
  claim if succeeds { has_photos(album, rows) }
  claim every id, listed in album.photos {
    before.photos.has(id) or is_from(listed, before.family, rows)
  }

  claim if has_photos(before, rows) { succeeds and identical(album, before) }

  for index, row in rows {
    invariant identical(album.family, before.family) and identical(album.reel, before.reel)
    invariant every id, listed in before.photos { identical(album.photos.get(id), some(listed)) }
    invariant every id, listed in album.photos {
      before.photos.has(id) or is_from(listed, before.family, rows)
    }

    invariant has_photos(album, rows[..index])
    invariant if has_photos(before, rows) { identical(album, before) }

    photo = photo_in(album.family, row)
    is_listed = before.photos.any(
      (_, other) => other.caption == photo.caption
        and other.taken == photo.taken
        and other.people == photo.people
    )
    if is_listed { continue }
    id = unused_id(album.photos)
    spec earlier = album
    spec added = photo
    album.put_photo(id, photo)
    prove every other, listed in earlier.photos { identical(album.photos.get(other), some(listed)) }
    prove is_same_photo(album.photos[id], added)
  }
}

// It has a caption, any date can be read, and each name means just one relative.
spec fn is_sound_photo(family: Family, row: Row) -> Bool {
  not row.cell("caption").is_empty()
    and (row.cell("date").is_empty() or Taken.read(row.cell("date")) is not none)
    and every name in names_in(family, row.cell("people")) { people_called(family, name).size == 1 }
}

fn photo_in(family: Family, row: Row) -> Photo {
  claim succeeds == is_sound_photo(family, row)
  claim if succeeds {
    result.caption == row.cell("caption") and result.taken == Taken.read(row.cell("date"))
  }

  claim if succeeds {
    every person in result.people { family.people.has(person) }
  }

  claim if succeeds {
    every person: PersonId {
      result.people.has(person) == any name in names_in(family, row.cell("people")) {
        people_called(family, name) == [person]
      }
    }
  }

  if row.cell("caption").is_empty() { fail row.problem("a photo needs a caption.") }
  var photo = Photo { caption: row.cell("caption"), taken: Taken.read(row.cell("date")) }
  if photo.taken is none and not row.cell("date").is_empty() {
    fail row.problem("write the date as 1962, 1962-07 or 1962-07-04.")
  }

  names = names_in(family, row.cell("people"))
  for index, name in names {
    invariant every person: PersonId {
      photo.people.has(person)
        == any done in names[..index] { people_called(family, done) == [person] }
    }

    photo.people.add(person_named(family, name, row))
  }

  photo
}

fn person_named(family: Family, name: Str, row: Row) -> PersonId {
  claim succeeds == (people_called(family, name).size == 1)
  claim if succeeds { people_called(family, name) == [result] }

  match people_called(family, name) {
    [id] => id
    [] => fail row.problem("nobody in the family is called {name}.")
    several => fail row.problem("{name} could be several people. {advice_for(family, several)}")
  }
}

fn advice_for(family: Family, namesakes: [PersonId]) -> Text {
  remedy = "different names or years under Family."
  spellings = namesakes.filter_map(id => spelling_of(family, id))
  example = spellings.first() else return "Give them {remedy}"
  separators = if example.has(',') or example.has(';') {
    ", with semicolons between names"
  } else {
    ""
  }

  advice = "Write it like “{example}”{separators}."
  if spellings.size == namesakes.size { return advice }
  "{advice} Some of them can't be told apart until you give them {remedy}"
}
