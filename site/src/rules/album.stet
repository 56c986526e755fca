// The whole document: the family, its photos, the music and the slides. Other files can change it
// only through the functions here, so no handler can break the claims below.
import json { Json }
import ./attachment { Attachment }
import ./family { Family, Household, HouseholdId, Person, PersonId }
import ./music { Music, Song, Time, leeway, second }
import ./photo { Photo, Taken, is_earlier }
import ./reel { PhotoId, Reel }
import ./screen_time { equal_share, time_played }

pub type Album {
  pub title: Text,
  // Someone with less screen time than this has only been glimpsed. Compare with `least_look`.
  pub good_look: Time = second,
  pub readonly music: Music,
  pub readonly reel: Reel,
  pub readonly family: Family = Family(),
  pub readonly photos: Map<PhotoId, Photo> = Map(),
  // The photos that the organizer has set aside, which are still listed.
  pub readonly photos_aside: Set<PhotoId> = Set(),
}
  // The reel fills its beats exactly, and those are the beats of this music.
  claim @reel.beats == @music.beats()
  // A slide never shows a photo that was deleted.
  claim every slide in @reel.slides {
    if slide.photo is some(id) { @photos.has(id) }
  }
  // Someone who was removed from the family doesn't go on crowding a picture.
  claim every _, listed in @photos {
    every person in listed.people { @family.people.has(person) }
  }
  // A photo that's set aside is never in the show.
  claim every slide in @reel.slides {
    if slide.photo is some(id) { not @photos_aside.has(id) }
  }
  // A deleted photo leaves no mark behind for the next one that's given its id.
  claim every id in @photos_aside { @photos.has(id) }
  // No other edit sets a photo aside, or brings one back.
  claim every method except [set_aside, bring_back, delete_photo] {
    identical(@photos_aside, old @photos_aside)
  }
  // A pinned slide stays in the show until it's unpinned. Every other method has to keep it, even
  // one that's added later.
  claim every method except [set_pinned] {
    every photo: PhotoId {
      if has_pinned(old @reel, old @photos, photo) { has_pinned(@reel, @photos, photo) }
    }
  }
  // Likewise, only these edits, which the organizer makes by hand, can cost a relative their place.
  claim every method except [
    take_out_of_show,
    set_aside,
    put_photo,
    delete_photo,
    remove_person,
    remove_household,
  ] {
    every person: PersonId {
      if has_person(old @reel, old @photos, person) { has_person(@reel, @photos, person) }
    }
  }

pub Album is Json {
  is_saved = true
  version = 2
  fn upgrade(take old: AlbumV1) -> Album {
    claim never panics

    Album {
      title: old.title,
      good_look: old.good_look,
      music: Music(Song { ..old.music, recording: old.recording }),
      reel: old.reel,
      family: old.family,
      photos: old.photos,
    }
  }
}

// An album as it was saved while the music was one song.
type AlbumV1 {
  title: Text,
  good_look: Time = second,
  recording: Attachment? = none,
  music: Song,
  reel: Reel,
  family: Family = Family(),
  photos: Map<PhotoId, Photo> = Map(),
}
  claim @reel.beats == @music.beats()
  claim every slide in @reel.slides {
    if slide.photo is some(id) { @photos.has(id) }
  }
  claim every _, listed in @photos {
    every person in listed.people { @family.people.has(person) }
  }

pub AlbumV1 is Json

spec fn has_pinned(reel: Reel, photos: Map<PhotoId, Photo>, photo: PhotoId) -> Bool {
  reel.has(photo) and photos.has(photo) and photos[photo].is_pinned
}

spec fn has_person(reel: Reel, photos: Map<PhotoId, Photo>, person: PersonId) -> Bool {
  any slide in reel.slides {
    slide.photo is some(id) and photos.has(id) and photos[id].people.has(person)
  }
}

pub spec fn same_but_for_slides(before: Album, after: Album) -> Bool {
  identical(after, Album { ..before, reel: after.reel })
}

// No slide has been dropped, added or moved, and no photo has changed or lost its pin.
spec fn same_but_for_timing(before: Album, after: Album) -> Bool {
  reel.has_same_photos(after.reel, before.reel)
    and identical(after.photos, before.photos)
    and identical(after.family, before.family)
    and after.good_look == before.good_look
}

pub fn Album.new(title: Str, music: Music) -> Album {
  Album { title, music, reel: Reel(music.beats()) }
}

// The least time that counts as a good look.
pub fn Album.least_look(self) -> Int { @good_look - leeway }

// The title card, which has no photo, has nobody in it.
pub fn Album.people_in(self, photo: PhotoId?) -> Set<PersonId> {
  claim if photo is some(id) and @photos.has(id) {
    identical(result, @photos[id].people)
  } else {
    result.is_empty()
  }

  @photos.get(photo else return Set())?.people else Set()
}

pub fn Album.caption_of(self, photo: PhotoId?) -> Text {
  @photos.get(photo else return "Title card")?.caption else "A photo"
}

pub fn Album.is_pinned(self, photo: PhotoId?) -> Bool {
  claim result == any id, listed in @photos { id == photo and listed.is_pinned }

  @photos.get(photo else return false)?.is_pinned else false
}

// Whether the photo may have a slide.
pub fn Album.is_available(self, photo: PhotoId) -> Bool {
  @photos.has(photo) and not @photos_aside.has(photo)
}

// A photo that's pinned and has a slide can't be deleted or set aside.
pub fn Album.must_stay(self, photo: PhotoId) -> Bool {
  claim result == has_pinned(@reel, @photos, photo)

  @is_pinned(photo) and @reel.has(photo)
}

// Whether the person is on any slide.
pub fn Album.shows(self, person: PersonId) -> Bool {
  claim result == has_person(@reel, @photos, person)

  @reel.slides.any(slide => @people_in(slide.photo).has(person))
}

// The same songs in the same order, with any changes of tempo, first beat, length or recording.
pub fn Album.correct_songs(edit self, music: Music) {
  require music.songs.size == @music.songs.size
  claim fails == any song in 0..music.songs.size {
    old @reel.slides_in(@music, song) > music.songs[song].beats()
  }

  claim if fails { identical(self, old self) } else { @music == music }
  claim if succeeds {
    reel.keeps_cuts_in_songs(old @reel, old @music, @reel, @music)
  }

  claim same_but_for_timing(old self, self)

  @reel.correct(@music, music)
  @music = music
}

// Songs have been added, removed or moved.
pub fn Album.rearrange_songs(edit self, music: Music) {
  claim fails == (music.beats() < old @reel.slides.size)
  claim if fails { identical(self, old self) } else { @music == music }
  claim if succeeds { reel.is_stretched(old @reel, old @music, @reel, @music) }
  claim same_but_for_timing(old self, self)

  @reel.stretch(@music, music)
  @music = music
}

// Moves the cut at the end of this photo's slide. The last slide has none.
pub fn Album.move_cut(edit self, photo: PhotoId?, distance: Int) {
  spec before = old @reel
  claim same_but_for_slides(old self, self) and reel.has_same_photos(@reel, before)
  claim every i, slide in before.slides {
    @reel.slides[i] == slide
      or slide.photo == photo
      or (i > 0 and before.slides[i - 1].photo == photo)
  }

  claim every i in 0..before.slides.size - 1 {
    if before.slides[i].photo == photo
        and -before.slides[i].beats < distance < before.slides[i + 1].beats {
      @reel.slides[i].beats == before.slides[i].beats + distance
    }
  }

  position = @reel.position_of(photo) else return
  if position + 1 < @reel.slides.size { @reel.move_cut(position, distance) }
}

pub fn Album.even_out(edit self) {
  claim same_but_for_slides(old self, self) and reel.has_same_photos(@reel, old @reel)
  claim if @music.songs.size > 1 {
    every cut in 1..@reel.slides.size { @reel.is_cut_nearest(cut, @music, cut, @reel.slides.size) }
  }

  @reel.even_out(@music)
}

pub fn Album.move_slide(edit self, photo: PhotoId?, to: Size) {
  claim is_permutation(@reel.slides, old @reel.slides)
  claim same_but_for_slides(old self, self)
  claim if old @reel.position_of(photo) is some(from) and to < @reel.slides.size {
    @reel.slides[to].photo == photo and @reel.slides.without(to) == (old @reel.slides).without(from)
  }

  from = @reel.position_of(photo) else return
  if to < @reel.slides.size { @reel.move(from, to) }
}

spec fn Album.date_of(self, photo: PhotoId?) -> Taken? {
  if photo is some(id) and @photos.has(id) { @photos[id].taken } else { none }
}

fn Album.date_order(self, photo: PhotoId?) -> Int {
  @photos.get(photo else return Int.max_value())?.date_order() else Int.max_value()
}

pub fn Album.sort_by_date(edit self) {
  // Every slide is kept, with its length.
  claim is_permutation(@reel.slides, old @reel.slides)
  claim same_but_for_slides(old self, self)
  claim every later, slide in @reel.slides {
    every earlier in 0..later {
      not is_earlier(@date_of(slide.photo), @date_of(@reel.slides[earlier].photo))
    }
  }

  in_order = @reel.slides.map(slide => slide.photo).sorted_by(photo => @date_order(photo))
  for position, photo in in_order {
    invariant is_permutation(@reel.slides, old @reel.slides)
    invariant same_but_for_slides(old self, self)
    invariant every done in 0..position { @reel.slides[done].photo == in_order[done] }

    prove every done in 0..position { in_order[done] != photo }
    prove any slide in old @reel.slides { slide.photo == photo }
    prove @reel.position_of(photo) is some(from) and from >= position
    @move_slide(photo, position)
  }
}

// Gives a photo a slide, before the first one that was taken later, unless it's set aside.
pub fn Album.put_in_show(edit self, photo: PhotoId) {
  claim if succeeds and @is_available(photo) { @reel.has(photo) }
  claim if not old @is_available(photo) { identical(self, old self) }
  claim if fails {
    @reel.slides.size == @reel.beats and identical(self, old self)
  }

  claim same_but_for_slides(old self, self)
  claim every id: PhotoId { id == photo or @reel.has(id) == old @reel.has(id) }
  claim every id: PhotoId {
    if old @reel.has(id) { @reel.has(id) }
  }

  // The other slides stay in their order.
  claim if @reel.slides.size > old @reel.slides.size and @reel.position_of(photo) is some(added) {
    every i, slide in old @reel.slides {
      @reel.slides[if i < added { i } else { i + 1 }].photo == slide.photo
    }
  }

  if @reel.has(photo) or not @is_available(photo) { return }
  if @reel.position_of(none) is some(title_card) { return @reel.replace(title_card, photo) }

  later = @reel.slides.find_where(slide => @date_order(slide.photo) > @date_order(photo))
  @reel.insert(later else @reel.slides.size, photo)
}

// A pinned photo stays until it's unpinned.
pub fn Album.take_out_of_show(edit self, photo: PhotoId) {
  claim @reel.has(photo) == (old @reel.has(photo) and @is_pinned(photo))
  claim every id: PhotoId { id == photo or @reel.has(id) == old @reel.has(id) }
  claim same_but_for_slides(old self, self)
  claim if old @reel.position_of(photo) is some(position) and not @is_pinned(photo) {
    reel.lacks_only(old @reel, @reel, position)
  } else {
    identical(self, old self)
  }

  if @is_pinned(photo) { return }
  @reel.remove(@reel.position_of(photo) else return)
}

// Takes out the photo's slide, and keeps it from having another. A pinned slide stays.
pub fn Album.set_aside(edit self, photo: PhotoId) {
  claim if old @must_stay(photo) {
    identical(self, old self)
  } else {
    @photos_aside.has(photo) == @photos.has(photo)
  }

  claim if old @reel.position_of(photo) is some(position) and not old @is_pinned(photo) {
    reel.lacks_only(old @reel, @reel, position)
  } else {
    identical(@reel, old @reel)
  }

  claim identical(self, Album { ..old self, reel: @reel, photos_aside: @photos_aside })
  claim same_marks_but_for(old self, self, photo)

  if @must_stay(photo) or not @photos.has(photo) { return }
  @take_out_of_show(photo)
  @photos_aside.add(photo)
}

// The photo is unused again, and no slide changes.
pub fn Album.bring_back(edit self, photo: PhotoId) {
  claim @is_available(photo) == @photos.has(photo)
  claim identical(self, Album { ..old self, photos_aside: @photos_aside })
  claim same_marks_but_for(old self, self, photo)

  @photos_aside.retain(other => other != photo)
}

// No other photo has been set aside or brought back.
spec fn same_marks_but_for(before: Album, after: Album, photo: PhotoId) -> Bool {
  every other: PhotoId {
    other == photo or after.photos_aside.has(other) == before.photos_aside.has(other)
  }
}

// Everyone on the slide is on another too, or would get from this photo a good look or no less
// time.
spec fn Album.can_spare(self, position: Size, photo: PhotoId) -> Bool {
  slide = @reel.slides.get(position) else return false
  (departing, arriving) = (@people_in(slide.photo), @people_in(photo))
  time = time_played(self, position, @reel.beats)
  every person in departing {
    (arriving.has(person)
        and equal_share(time, arriving.size)
          >= min(@least_look(), equal_share(time, departing.size)))
      or any i, other in @reel.slides { i != position and @people_in(other.photo).has(person) }
  }
}

// A caller has to prove that the slide can be spared, so there's no way around a swap's rules.
pub fn Album.replace_slide(edit self, position: Size, photo: PhotoId) {
  proved require position < @reel.slides.size and @is_available(photo) and not @reel.has(photo)
  proved require not @is_pinned(@reel.slides[position].photo) and @can_spare(position, photo)

  @reel.replace(position, photo)
}

pub fn Album.set_pinned(edit self, photo: PhotoId, is_pinned: Bool) {
  claim @is_pinned(photo) == (is_pinned and @photos.has(photo))
  claim every other: PhotoId { other == photo or @is_pinned(other) == old @is_pinned(other) }
  claim @reel == old @reel

  if edit @photos.get(photo) is some(found) { found.is_pinned = is_pinned }
}

// Adds or replaces a photo, leaving out anyone who's no longer in the family. It never pins or
// unpins.
pub fn Album.put_photo(edit self, id: PhotoId, take photo: Photo) {
  claim @photos.has(id) and @is_pinned(id) == old @is_pinned(id)
  claim @photos[id].caption == old photo.caption and @photos[id].taken == old photo.taken
  claim @photos[id].picture == old photo.picture
  claim identical(@family, old @family)
  claim every person: PersonId {
    @people_in(id).has(person) == (old photo.people.has(person) and @family.people.has(person))
  }

  claim every other: PhotoId {
    other == id or identical(@photos.get(other), (old @photos).get(other))
  }

  claim @reel == old @reel

  photo.people.retain(person => @family.people.has(person))
  photo.is_pinned = @is_pinned(id)
  @photos[id] = photo
}

pub fn Album.delete_photo(edit self, id: PhotoId) {
  claim if old @must_stay(id) { identical(self, old self) } else { not @photos.has(id) }
  claim every other: PhotoId {
    other == id or identical(@photos.get(other), (old @photos).get(other))
  }

  claim if old @reel.position_of(id) is some(position) and not old @is_pinned(id) {
    reel.lacks_only(old @reel, @reel, position)
  } else {
    @reel == old @reel
  }

  claim same_marks_but_for(old self, self, id)

  if @must_stay(id) { return }
  if @reel.position_of(id) is some(position) { @reel.remove(position) }
  @photos_aside.retain(other => other != id)
  @photos.retain((other, _) => other != id)
}

pub fn Album.put_household(edit self, id: HouseholdId, household: Household) {
  @family.put_household(id, household)
}

pub fn Album.put_person(edit self, id: PersonId, person: Person) { @family.put_person(id, person) }

pub fn Album.remove_person(edit self, id: PersonId) {
  claim every person: PersonId { @shows(person) == (old @shows(person) and person != id) }
  claim @reel == old @reel and keeps_photos(old @photos, @photos, @family)
  claim every other, relative in old @family.people {
    other == id or @family.people.get(other) == relative
  }

  @family.remove_person(id)
  @photos = only_showing(@photos, @family)
}

pub fn Album.remove_household(edit self, id: HouseholdId) {
  claim every person, relative in old @family.people {
    @shows(person) == (old @shows(person) and relative.household != id)
  }

  claim @reel == old @reel and keeps_photos(old @photos, @photos, @family)
  claim every person, relative in old @family.people {
    relative.household == id or @family.people.get(person) == relative
  }

  @family.remove_household(id)
  prove every person, relative in old @family.people {
    @family.people.has(person) == (relative.household != id)
  }

  @photos = only_showing(@photos, @family)
}

// Every photo is still there as it was, with all of its people who are in this family.
spec fn keeps_photos(
  before: Map<PhotoId, Photo>,
  after: Map<PhotoId, Photo>,
  family: Family,
) -> Bool {
  every id, listed in before {
    after.has(id)
      and after[id].caption == listed.caption
      and after[id].taken == listed.taken
      and after[id].picture == listed.picture
      and after[id].is_pinned == listed.is_pinned
      and every person: PersonId {
        after[id].people.has(person) == (listed.people.has(person) and family.people.has(person))
      }
  }
}

// The same photos, without anyone who isn't in this family.
fn only_showing(photos: Map<PhotoId, Photo>, family: Family) -> Map<PhotoId, Photo> {
  claim every id, _ in photos { result.has(id) }
  claim every id, listed in photos { result[id].is_pinned == listed.is_pinned }
  claim every id, listed in photos {
    result[id].caption == listed.caption
      and result[id].taken == listed.taken
      and result[id].picture == listed.picture
  }

  claim every id, listed in photos {
    every person: PersonId {
      result[id].people.has(person) == (listed.people.has(person) and family.people.has(person))
    }
  }

  claim every _, kept in result {
    every person in kept.people { family.people.has(person) }
  }

  var kept = Map<PhotoId, Photo>()
  for id, listed in photos {
    kept[id] = Photo { ..listed, people: listed.people.filter(person => family.people.has(person)) }
  }

  kept
}
