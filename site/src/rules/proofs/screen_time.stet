// Why a swap changes a person's time by one share, and why rounding never loses them any.
part of screen_time

// Changing one slide's photo changes each person's time by just their share of that slide.
pub proof fn one_share_changes(
  before: Album,
  after: Album,
  position: Size,
  count: Size,
  person: PersonId,
) {
  require same_but_for_slides(before, after)
  require after.reel.slides.size == before.reel.slides.size >= max(position + 1, count)
  require every i, slide in before.reel.slides {
    after.reel.slides[i].beats == slide.beats
      and (i == position or after.reel.slides[i].photo == slide.photo)
  }

  spec end = before.reel.beats
  spec time = time_played(before, position, end)
  spec change = share_in(before, after.reel.slides[position].photo, person, time)
    - share_in(before, before.reel.slides[position].photo, person, time)
  claim total(after, count, person, end)
    == total(before, count, person, end) + if position < count { change } else { 0 }

  if count > 0 {
    one_share_changes(before, after, position, count - 1, person)
    prove time_played(after, count - 1, end) == time_played(before, count - 1, end)
  }
}

// Someone who is on no other slide has just their share of this one.
pub proof fn one_share_is_all(album: Album, position: Size, count: Size, person: PersonId) {
  require album.reel.slides.size >= max(position + 1, count)
  require every i, slide in album.reel.slides {
    i == position or not album.people_in(slide.photo).has(person)
  }

  spec end = album.reel.beats
  spec time = time_played(album, position, end)
  claim total(album, count, person, end)
    == if position < count {
      share_in(album, album.reel.slides[position].photo, person, time)
    } else {
      0
    }

  if count > 0 { one_share_is_all(album, position, count - 1, person) }
}

proof fn shares_round_up(album: Album, count: Int, person: PersonId, parts: Int) {
  require parts >= 1
  claim exact_total(album, count, person, parts)
    <= total(album, count, person, album.reel.beats) * parts

  if 0 < count <= album.reel.slides.size {
    shares_round_up(album, count - 1, person, parts)
    spec crowd = album.people_in(album.reel.slides[count - 1].photo)
    if crowd.has(person) {
      one_share_rounds_up(
        total(album, count - 1, person, album.reel.beats),
        time_played(album, count - 1, album.reel.beats),
        crowd.size,
        parts,
      )
    }
  }
}

// The arithmetic of one slide, which the prover only manages by itself.
proof fn one_share_rounds_up(earlier: Int, time: Int, crowd: Int, parts: Int) {
  require time >= 0 and crowd >= 1 and parts >= 1
  claim earlier * parts + time * parts / crowd <= (earlier + equal_share(time, crowd)) * parts
}
