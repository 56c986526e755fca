import ./helpers { music_of }
import ./music { Song, second }

// The slides show photos 1, 2, 3 and so on.
fn reel_of(lengths: [Beats]) -> Reel {
  slides = List.filled_by(lengths.size, i => Slide { photo: i + 1, beats: lengths[i] })
  Reel { slides, beats: slides.sum(slide => slide.beats) }
}

fn Reel.lengths(self) -> List<Int> { @slides.map(slide => slide.beats) }
fn Reel.photos(self) -> List<Int> { @slides.filter_map(slide => slide.photo) }

test "a cut trades beats between its two slides, and stops short of squeezing one out" {
  var reel = reel_of([4, 4, 4])
  reel.move_cut(0, 2)
  expect reel.lengths() == [6, 2, 4]
  reel.move_cut(0, 99)
  expect reel.lengths() == [7, 1, 4]
  reel.move_cut(1, -99)
  expect reel.lengths() == [7, 1, 4]
}

test "a new slide takes half of the nearest of the longest slides" {
  var reel = reel_of([7, 2, 7])
  reel.insert(3, 9)
  expect reel.lengths() == [7, 2, 4, 3] and reel.photos() == [1, 2, 3, 9]
}

test "there's no room for a slide once each has only a beat" {
  var reel = reel_of([1, 1])
  expect reel.insert(0, 9) fails TooFewBeats {}
}

test "a removed slide's beats go to a neighbor, until only the title card is left" {
  var reel = reel_of([1, 2, 4])
  reel.remove(1)
  expect reel.lengths() == [3, 4]
  reel.remove(0)
  expect reel.lengths() == [7] and reel.photos() == [3]
  reel.remove(0)
  expect reel == Reel(7)
}

test "a slide takes its length with it" {
  var reel = reel_of([1, 2, 4])
  reel.move(0, 2)
  expect reel.lengths() == [2, 4, 1] and reel.photos() == [2, 3, 1]
}

test "slides keep their proportions in other music" {
  var reel = reel_of([2, 4, 10])
  reel.correct(music_of(16), music_of(24))
  expect reel.lengths() == [3, 6, 15]
  reel.correct(music_of(24), music_of(3))
  expect reel.lengths() == [1, 1, 1]
  expect reel.correct(music_of(3), music_of(2)) fails CrowdedSong { .. }
}

type ShortLength = Int where 1 <= it <= 40

test "evened slides differ by a beat at most" (first: ShortLength, rest: List<ShortLength>) {
  var reel = reel_of([first] + rest.map(length => Beats(length)))

  // No show has more beats than an hour at the fastest tempo.
  song = Song.of(reel.beats * second / 4, second / 4) else return
  reel.even_out(Music(song))
  expect reel.lengths().all(a => reel.lengths().all(b => a - b <= 1))
}

test "the first slide covers the lead-in, and the last covers the tail" {
  song = Music(Song { length: 10 * second, beat_length: 500_000, first_beat: 300_000 })
  reel = reel_of([4, 5, 10])
  expect [0, 1, 2].map(i => reel.time_on_screen(i, song)) == [2_300_000, 2_500_000, 5_200_000]
  expect [0, 3, 4, 8, 9, 18].map(beat => reel.position_at(beat)) == [0, 0, 1, 1, 2, 2]
}
