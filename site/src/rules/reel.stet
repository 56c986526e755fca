// The slides in order. Their lengths are counted in whole beats, so a cut can't fall anywhere else.
import json { Json }
import ./music { Music }

part proofs/reel

pub type PhotoId = Int
pub type Beats = Int where it >= 1

// A slide with no photo is the title card, which fills the music until there's a photo to show.
pub data Slide { photo: PhotoId?, beats: Beats }

pub type Reel { pub readonly slides: List<Slide>, pub readonly beats: Beats }
  // The slides fill the music exactly.
  claim @slides.sum(slide => slide.beats) == @beats
  claim 1 <= @slides.size <= @beats
  // No photo is shown twice.
  // allow(slow-guard): a show has hundreds of slides at most, and is read from its owner's file.
  claim every i, a in @slides {
    every j, b in @slides { i == j or a.photo != b.photo }
  }

pub Reel is Json

// Every slide needs at least one beat.
pub data TooFewBeats {}

// More slides start in the song at this position than it has beats.
pub data CrowdedSong { position: Size, slides: Int }

pub fn Reel.new(beats: Beats) -> Reel { Reel { slides: [Slide { photo: none, beats }], beats } }

pub fn Reel.has(self, photo: PhotoId) -> Bool {
  claim result == any i in 0..@slides.size { @slides[i].photo == photo }

  @slides.any(slide => slide.photo == photo)
}

pub fn Reel.position_of(self, photo: PhotoId?) -> Size? {
  claim every i, slide in @slides { (result == i) == (slide.photo == photo) }
  claim if result is some(position) { position < @slides.size }

  @slides.find_where(slide => slide.photo == photo)
}

// The line of the grid that a slide starts on. The one after the last slide is the music's end.
pub fn Reel.start_of(self, position: Size) -> Int {
  require position <= @slides.size
  claim never panics
  claim if position == 0 { result == 0 }
  claim if position > 0 {
    result == @slides[..position - 1].sum(it => it.beats) + @slides[position - 1].beats
  }

  claim position <= result <= @beats - (@slides.size - position)

  @slides[..position].sum(slide => slide.beats)
}

// The position of the slide that's on screen during this beat.
pub fn Reel.position_at(self, beat: Int) -> Size {
  claim result < @slides.size
  claim if 0 <= beat < @beats { @start_of(result) <= beat < @start_of(result + 1) }

  var end = 0
  for position, slide in @slides {
    end += slide.beats
    if beat < end { return position }
  }

  @slides.size - 1
}

// The line that a slide starts on, for the specs below.
pub spec fn Reel.line_of(self, position: Int) -> Int {
  @slides[..position.clamp(0, @slides.size)].sum(slide => slide.beats)
}

// How many of the first `count` slides start before this line.
spec fn Reel.count_before(self, line: Int, count: Int) -> Int {
  if count <= 0 { return 0 }
  @count_before(line, count - 1) + if @line_of(count - 1) < line { 1 } else { 0 }
}

// How many slides start in the song at this position.
pub spec fn Reel.slides_in(self, music: Music, song: Size) -> Int {
  if song >= music.songs.size { return 0 }
  @count_before(music.first_line(song + 1), @slides.size)
    - @count_before(music.first_line(song), @slides.size)
}

fn Reel.slides_before(self, line: Int) -> Size {
  claim result == @count_before(line, @slides.size) and result <= @slides.size
  claim every position in 0..@slides.size { (position < result) == (@line_of(position) < line) }

  count = if line <= 0 { 0 } else { @position_at(line - 1) + 1 }
  proof first_few_are_counted(self, line, count, @slides.size)
  count
}

// How long a slide is on screen, in microseconds.
pub fn Reel.time_on_screen(self, position: Size, music: Music) -> Int {
  require position < @slides.size
  claim never panics

  // It's as long as its beats.
  claim result
    == music.time_before(@start_of(position + 1)) - music.time_before(@start_of(position))

  music.time_of(@start_of(position + 1)) - music.time_of(@start_of(position))
}

pub spec fn has_same_photos(a: Reel, b: Reel) -> Bool {
  a.slides.size == b.slides.size
    and every i in 0..a.slides.size { a.slides[i].photo == b.slides[i].photo }
}

// Moves the cut after a slide, as far as it can go while both of its slides keep a beat.
pub fn Reel.move_cut(edit self, position: Size, distance: Int) {
  require position + 1 < @slides.size
  claim @beats == old @beats and has_same_photos(self, old self)
  claim every i in 0..@slides.size {
    i == position or i == position + 1 or @slides[i] == old @slides[i]
  }

  claim if -(old @slides[position].beats) < distance < old @slides[position + 1].beats {
    @slides[position].beats == old @slides[position].beats + distance
  }

  moved = distance.clamp(1 - @slides[position].beats, @slides[position + 1].beats - 1)
  @slides[position].beats += moved
  @slides[position + 1].beats -= moved
}

// Shows another photo on a slide, between the same cuts.
pub fn Reel.replace(edit self, position: Size, photo: PhotoId) {
  proved require position < @slides.size and not @has(photo)

  @slides[position].photo = photo
}

// Adds a slide, which takes half the beats of the slide that can best spare them.
pub fn Reel.insert(edit self, position: Size, photo: PhotoId) {
  proved require position <= @slides.size and not @has(photo)
  claim @beats == old @beats
  claim fails == (old @slides.size == @beats)
  claim if fails { identical(self, old self) } else { @slides[position].photo == photo }
  claim every id: PhotoId { id == photo or @has(id) == old @has(id) }

  if @slides.size == @beats { fail TooFewBeats {} }
  donor = @donor_near(position)
  beats = @slides[donor].beats / 2
  @slides[donor].beats -= beats
  @slides.insert(position, Slide { photo, beats })
}

// The longest slide, and of those the nearest, so that few other cuts move.
fn Reel.donor_near(self, position: Size) -> Size {
  claim result < @slides.size
  claim every slide in @slides { slide.beats <= @slides[result].beats }

  var best: Size = 0
  for i, slide in @slides {
    is_nearer = (i - position).abs() < (best - position).abs()
    if slide.beats > @slides[best].beats or (slide.beats == @slides[best].beats and is_nearer) {
      best = i
    }
  }

  best
}

// The other slides are all there, in order, and as long as they were, but for the neighbor that has
// gained this one's beats.
pub spec fn lacks_only(before: Reel, after: Reel, position: Size) -> Bool {
  if before.slides.size == 1 {
    return after.slides == [Slide { photo: none, beats: before.beats }]
  }

  position < before.slides.size
    and after.slides.size == before.slides.size - 1
    and every i, slide in after.slides {
      kept = before.slides[if i < position { i } else { i + 1 }]
      gained = if i == max(position - 1, 0) { before.slides[position].beats } else { 0 }
      slide.photo == kept.photo and slide.beats == kept.beats + gained
    }
}

// Takes a slide out, and gives its beats to a neighbor. The only slide becomes the title card.
pub fn Reel.remove(edit self, position: Size) {
  require position < @slides.size
  claim @beats == old @beats and lacks_only(old self, self, position)
  claim every id: PhotoId {
    @has(id) == (old @has(id) and old @slides[position].photo != id)
  }

  if @slides.size == 1 {
    @slides[0].photo = none
    return
  }

  removed = @slides.remove(position)
  @slides[max(position - 1, 0)].beats += removed.beats
}

// A slide keeps its length as it moves.
pub fn Reel.move(edit self, from: Size, to: Size) {
  require from < @slides.size and to < @slides.size
  claim @beats == old @beats and @slides[to] == old @slides[from]
  claim is_permutation(@slides, old @slides)
  claim @slides.without(to) == (old @slides).without(from)
  claim every id: PhotoId { @has(id) == old @has(id) }

  slide = @slides.remove(from)
  @slides.insert(to, slide)
}

// The slide starts on the wanted line, or as near to it as leaves a beat for the slide before it
// and for each from there on.
spec fn Reel.starts_near(self, position: Size, wanted: Int) -> Bool {
  0 < position < @slides.size
    and @line_of(position)
      == min(max(wanted, @line_of(position - 1) + 1), @beats - (@slides.size - position))
}

// The cut before this slide is on the beat nearest to `part / whole` of the way through the music,
// unless it has had to give way.
pub spec fn Reel.is_cut_nearest(self, position: Size, music: Music, part: Int, whole: Int) -> Bool {
  any line in 0..=music.beats() {
    music.is_nearest(line, part, whole) and @starts_near(position, line)
  }
}

// Gives every slide the same length, to within a beat. With several songs, that goes by time.
pub fn Reel.even_out(edit self, music: Music) {
  require @beats == music.beats()
  claim @beats == old @beats and has_same_photos(self, old self)
  claim if music.songs.size > 1 {
    every cut in 1..@slides.size { @is_cut_nearest(cut, music, cut, @slides.size) }
  }

  count = @slides.size
  if music.songs.size == 1 {
    return @recut(@beats, List.filled_by(count, i => i * @beats / count))
  }

  starts = List.filled_by(count, i => music.nearest_line(i, count))
  @recut(@beats, starts)
}

// Each cut is as far through the new music as it was through the old, to the nearest beat.
pub spec fn is_stretched(before: Reel, from: Music, after: Reel, to: Music) -> Bool {
  every cut in 1..before.slides.size {
    after.is_cut_nearest(cut, to, from.time_before(before.line_of(cut)), from.length())
  }
}

// Stretches or squeezes the whole show to fill other music.
pub fn Reel.stretch(edit self, from: Music, to: Music) {
  require @beats == from.beats()
  claim fails == (to.beats() < old @slides.size)
  claim if fails { identical(self, old self) } else { @beats == to.beats() }
  claim if succeeds { is_stretched(old self, from, self, to) }
  claim has_same_photos(self, old self)

  if to.beats() < @slides.size { fail TooFewBeats {} }
  starts = List.filled_by(
    @slides.size,
    position => to.nearest_line(from.time_of(@start_of(position)), from.length()),
  )
  prove every cut in 1..@slides.size {
    0 <= starts[cut] <= to.beats()
      and to.is_nearest(starts[cut], from.time_before(@start_of(cut)), from.length())
  }

  @recut(to.beats(), starts)
}

// Each slide starts in the same song as before. It's on the same beat of it too, if that was the
// song's first beat, or if the song has as many beats as it had.
pub spec fn keeps_cuts_in_songs(before: Reel, from: Music, after: Reel, to: Music) -> Bool {
  every position in 0..before.slides.size {
    every song in 0..from.songs.size {
      was = before.line_of(position) - from.first_line(song)
      now = after.line_of(position) - to.first_line(song)
      if 0 <= was < from.songs[song].beats() {
        0 <= now < to.songs[song].beats()
          and (if was == 0 or to.songs[song].beats() == from.songs[song].beats() { now == was })
      }
    }
  }
}

// Stretches or squeezes the cuts within each song over the beats of its corrected self.
pub fn Reel.correct(edit self, from: Music, to: Music) {
  require @beats == from.beats() and from.songs.size == to.songs.size
  claim fails
    == any song in 0..to.songs.size { (old self).slides_in(from, song) > to.songs[song].beats() }
  claim if fails { identical(self, old self) } else { @beats == to.beats() }
  claim if succeeds { keeps_cuts_in_songs(old self, from, self, to) }
  claim has_same_photos(self, old self)

  for position, song in to.songs {
    slides =
      @slides_before(from.first_line(position + 1)) - @slides_before(from.first_line(position))
    if slides > song.beats() { fail CrowdedSong { position, slides } }
  }

  var starts = List<Int>()
  for position in 0..@slides.size {
    invariant starts.size == position
    invariant every done in 0..position { @may_start(done, from, to, starts[done]) }
    invariant every done in 1..position { starts[done - 1] < starts[done] }

    starts.push(@corrected_start(position, from, to, starts.last() else -1))
  }

  prove @may_start(0, from, to, starts[0])
    and @may_start(starts.size - 1, from, to, starts[starts.size - 1])
  prove starts[0] == 0
  prove starts[starts.size - 1] < to.beats() by {
    music.songs_are_in_order(to, from.song_at(@line_of(starts.size - 1)) + 1, to.songs.size)
  }

  @recut(to.beats(), starts)
  prove every i in 1..starts.size { starts[i - 1] < starts[i] and @starts_near(i, starts[i]) }
  prove every position in 0..@slides.size { @line_of(position) == starts[position] } by {
    starts_as_wanted(self, starts, position)
  }

  proof cuts_are_kept(old self, from, self, to)
}

// The line that a slide moves to, where the slide before it has moved to `previous`.
fn Reel.corrected_start(self, position: Size, from: Music, to: Music, previous: Int) -> Int {
  proved require position < @slides.size and @beats == from.beats()
  proved require from.songs.size == to.songs.size
  proved require every song in 0..to.songs.size { @slides_in(from, song) <= to.songs[song].beats() }
  proved require if position == 0 {
    previous == -1
  } else {
    @may_start(position - 1, from, to, previous)
  }

  claim previous < result and @may_start(position, from, to, result)

  song = from.song_at(@start_of(position))
  (had, has) = (from.songs[song].beats(), to.songs[song].beats())
  was = @start_of(position) - from.first_line(song)

  // This slide and the later ones that start in its song each need a beat of it.
  waiting = @slides_before(from.first_line(song + 1)) - position

  // They fit in its new beats, as they did in its old.
  prove @slides_in(from, song) <= has
  prove from.first_line(song) <= @line_of(position) < from.first_line(song + 1)
  proof later_are_not_counted(self, from.first_line(song), position, @slides.size)
  prove 1 <= waiting <= has
  proof starts_are_apart(self, position, position + waiting - 1)
  prove @line_of(position + waiting - 1) < from.first_line(song + 1)
  prove was + waiting <= had

  // The slide before this one has left room for it.
  spec last_song = from.song_at(@line_of(position - 1))
  prove last_song <= song by {
    if song < last_song { music.songs_are_in_order(from, song + 1, last_song) }
  }

  prove if position > 0 and last_song < song { previous < to.first_line(song) } by {
    prove previous < to.first_line(last_song + 1)
    music.songs_are_in_order(to, last_song + 1, song)
  }

  prove if was == 0 or has == had { previous < to.first_line(song) + was }
  stretched = (was * has + had / 2) / had
  (to.first_line(song) + stretched).clamp(previous + 1, to.first_line(song) + has - waiting)
}

// Starts each slide as near to its wanted line as leaves a beat for every slide.
fn Reel.recut(edit self, beats: Beats, wanted_starts: [Int]) {
  require wanted_starts.size == @slides.size <= beats
  claim @beats == beats and has_same_photos(self, old self)
  claim every cut in 1..@slides.size { @starts_near(cut, wanted_starts[cut]) }

  var slides = List<Slide>(), start = 0
  for i, slide in @slides {
    invariant slides.size == i and slides.sum(it => it.beats) == start
    invariant start <= beats - (@slides.size - i) and (i < @slides.size or start == beats)
    invariant every done in 0..i { slides[done].photo == @slides[done].photo }
    invariant every cut in 1..min(i + 1, @slides.size) {
      slides[..cut].sum(it => it.beats) == min(
        max(wanted_starts[cut], slides[..cut - 1].sum(it => it.beats) + 1),
        beats - (@slides.size - cut),
      )
    }

    slides_after = @slides.size - 1 - i
    wanted = if slides_after == 0 { beats } else { wanted_starts[i + 1] }
    end = wanted.clamp(start + 1, beats - slides_after)
    slides.push(Slide { photo: slide.photo, beats: end - start })
    start = end
  }

  self = Reel { slides, beats }
}

// In real time, the slides run from the start of the music to its end, and every cut is on a beat
// of the song that's playing.
pub proof fn slides_fill_the_music(reel: Reel, music: Music) {
  require reel.beats == music.beats()
  claim music.time_of(reel.start_of(0)) == 0
  claim music.time_of(reel.start_of(reel.slides.size)) == music.length()
  claim every cut in 1..reel.slides.size { music.is_on_a_beat(music.time_of(reel.start_of(cut))) }

  claim every position in 0..reel.slides.size {
    reel.time_on_screen(position, music)
      >= music.songs[music.song_at(reel.start_of(position))].beat_length
  }
}
