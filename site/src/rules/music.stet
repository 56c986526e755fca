// The music, and the grid of beats that's laid over it. Times are whole microseconds, so that a
// beat late in a long song is as exact as the first.
import json { Json }

pub const second = 1_000_000
pub const beats_per_bar = 4

pub const slowest_tempo = 40
pub const fastest_tempo = 240
pub const longest_minutes = 60

pub type BeatLength = Int where 60 * second / fastest_tempo <= it <= 60 * second / slowest_tempo
pub type Time = Int where 0 <= it <= longest_minutes * 60 * second

// A recording seldom starts or ends exactly on a beat. The time before `first_beat` goes to the
// first slide, and the last slide lasts until the music ends.
pub data Music { length: Time, beat_length: BeatLength, first_beat: Time = 0 }
  where first_beat + beat_length <= length

Music is Json

// Returns none unless there's room for a whole beat.
pub fn Music.of(length: Int, beat_length: Int, first_beat: Int = 0) -> Music? {
  (whole, beat, first) =
    (try Time.of(length), try BeatLength.of(beat_length), try Time.of(first_beat))
  if first + beat > whole { return none }
  Music { length: whole, beat_length: beat, first_beat: first }
}

// The tempo is in beats a minute.
pub fn beat_length_at(tempo: F64) -> BeatLength? {
  BeatLength.of(try (60.0 * F64(second) / tempo).round().to_int())
}

pub fn Music.tempo(self) -> F64 { 60.0 * F64(second) / F64(@beat_length) }

// How many beats there are to share out. What's left at the end joins the last of them.
pub fn Music.beats(self) -> Int {
  claim result >= 1
  claim 0 <= @length - (@first_beat + result * @beat_length) < @beat_length

  (@length - @first_beat) / @beat_length
}

// When a line of the grid comes. Line 0 is the start of the music and line `beats()` is its end.
pub fn Music.time_of(self, line: Int) -> Int {
  claim if line <= 0 { result == 0 }
  claim if line >= @beats() { result == @length }
  claim if 0 < line < @beats() { result == @first_beat + line * @beat_length }
  claim 0 <= result <= @length

  if line <= 0 { return 0 }
  if line >= @beats() { return @length }
  @first_beat + line * @beat_length
}

// The beat that's playing at this time, counted from 0.
pub fn Music.beat_at(self, time: Int) -> Int {
  claim 0 <= result < @beats()
  claim if 0 <= time < @length { @time_of(result) <= time < @time_of(result + 1) }

  if time <= @first_beat { return 0 }
  min((time - @first_beat) / @beat_length, @beats() - 1)
}

// No slide can flash by faster than a beat, wherever it is on the grid.
pub proof fn lines_are_a_beat_apart(music: Music, from: Int, to: Int) {
  require 0 <= from < to <= music.beats()
  claim music.time_of(to) - music.time_of(from) >= music.beat_length
}
