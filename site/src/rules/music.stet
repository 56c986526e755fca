// The songs, and the grid of beats that's laid over them. Times are whole microseconds, so that a
// beat late in a long show is as exact as the first.
import json { Json }
import ./attachment { Attachment }

part proofs/music

pub const second = 1_000_000
pub const beats_per_bar = 4

// A beat's length is rounded, so twelve at 180 a minute fall just short of four seconds. Times are
// therefore judged and shown to the nearest thousandth of a second, by adding half of one.
pub const leeway = second / 2000

pub const slowest_tempo = 40
pub const fastest_tempo = 240
pub const longest_minutes = 60
const longest = longest_minutes * 60 * second

pub type BeatLength = Int where 60 * second / fastest_tempo <= it <= 60 * second / slowest_tempo
pub type Time = Int where 0 <= it <= longest

// A recording seldom starts or ends exactly on a beat. With no recording, the music box plays.
pub data Song {
  length: Time,
  beat_length: BeatLength,
  first_beat: Time = 0,
  recording: Attachment? = none,
} where first_beat + beat_length <= length

Song is Json

// Returns none unless there's room for a whole beat.
pub fn Song.of(
  length: Int,
  beat_length: Int,
  first_beat: Int = 0,
  recording: Attachment? = none,
) -> Song? {
  (whole, beat, first) =
    (try Time.of(length), try BeatLength.of(beat_length), try Time.of(first_beat))
  if first + beat > whole { return none }
  Song { length: whole, beat_length: beat, first_beat: first, recording }
}

// The tempo is in beats a minute.
pub fn beat_length_at(tempo: F64) -> BeatLength? {
  BeatLength.of(try (60.0 * F64(second) / tempo).round().to_int())
}

pub fn Song.tempo(self) -> F64 { 60.0 * F64(second) / F64(@beat_length) }

pub fn name_of(recording: Attachment?) -> Text { recording?.title() else "Music box" }

pub fn Song.name(self) -> Text { name_of(@recording) }

// How many beats there are to share out. What's left at the end joins the last of them.
pub fn Song.beats(self) -> Int {
  claim result >= 1
  claim 0 <= @length - (@first_beat + result * @beat_length) < @beat_length

  (@length - @first_beat) / @beat_length
}

// The songs play back to back, and their beats are numbered straight through from 0. Line n of the
// grid is where beat n starts.
pub type Music { pub readonly songs: List<Song> }
  claim @songs.size >= 1
  claim @songs.sum(song => song.length) <= longest

pub Music is Json

pub fn Music.new(song: Song) -> Music {
  claim result.songs == [song] and result.beats() == song.beats()

  Music { songs: [song] }
}

pub fn Music.of(take songs: List<Song>) -> Music? {
  claim (result is none) == (old songs.is_empty() or old songs.sum(song => song.length) > longest)
  claim if result is some(music) { music.songs == old songs }

  if songs.is_empty() or songs.sum(song => song.length) > longest { return none }
  Music { songs }
}

pub fn Music.length(self) -> Int { @songs.sum(song => song.length) }

pub fn Music.beats(self) -> Int { @songs.sum(song => song.beats()) }

pub fn Music.recordings(self) -> List<Attachment> { @songs.filter_map(song => song.recording) }

// When a song starts. The one after the last is the music's end.
pub fn Music.start_of(self, position: Size) -> Int {
  require position <= @songs.size

  @songs[..position].sum(song => song.length)
}

// The line of a song's first beat. The one after the last song is the music's end.
pub fn Music.first_line(self, position: Size) -> Int {
  require position <= @songs.size

  @songs[..position].sum(song => song.beats())
}

// The position of the song that this is a beat of.
pub fn Music.song_at(self, beat: Int) -> Size {
  claim never panics
  claim result < @songs.size
  claim if 0 <= beat < @beats() { @first_line(result) <= beat < @first_line(result + 1) }

  var end = 0
  for position, song in @songs {
    end += song.beats()
    if beat < end { return position }
  }

  @songs.size - 1
}

// How long a beat lasts. A song's last beat takes the rest of that song and any lead-in of the
// next, and the very first beat takes its own lead-in.
spec fn Music.length_of_beat(self, beat: Int) -> Int {
  claim result > 0

  position = @song_at(beat)
  song = @songs[position]
  lead_in = if beat == 0 { song.first_beat } else { 0 }
  tail = (song.length - song.first_beat) % song.beat_length
  next_lead_in = if position + 1 < @songs.size { @songs[position + 1].first_beat } else { 0 }
  is_last = beat + 1 == @first_line(position + 1)
  lead_in + song.beat_length + if is_last { tail + next_lead_in } else { 0 }
}

// How long the beats before a line last together.
pub spec fn Music.time_before(self, line: Int) -> Int {
  claim result >= 0

  if line <= 0 { return 0 }
  @time_before(line - 1) + if line <= @beats() { @length_of_beat(line - 1) } else { 0 }
}

// When a line of the grid comes. Line 0 is the start of the music and line `beats()` is its end.
pub fn Music.time_of(self, line: Int) -> Int {
  claim never panics
  claim if line <= 0 { result == 0 }
  claim if line >= @beats() { result == @length() }
  claim result == @time_before(line)
  claim 0 <= result <= @length()

  if line <= 0 { return 0 }
  if line >= @beats() {
    proof beats_fill_the_songs(self, line)
    return @length()
  }

  position = @song_at(line)
  proof beats_add_up(self, position, line)
  song = @songs[position]
  @start_of(position) + song.first_beat + (line - @first_line(position)) * song.beat_length
}

// The beat that's playing at this time.
pub fn Music.beat_at(self, time: Int) -> Int {
  claim never panics
  claim terminates
  claim 0 <= result < @beats()
  claim if 0 <= time < @length() { @time_of(result) <= time < @time_of(result + 1) }

  var beat = 0, end = @beats()
  while beat + 1 < end {
    middle = (beat + end) / 2
    if @time_of(middle) <= time { beat = middle } else { end = middle }
  }

  beat
}

// How far a line is from `part / whole` of the way through the music, times `whole`.
spec fn Music.miss(self, line: Int, part: Int, whole: Int) -> Int {
  (@time_before(line) * whole - @length() * part).abs()
}

// No line is nearer to that point than this one, and no earlier line is as near.
pub spec fn Music.is_nearest(self, line: Int, part: Int, whole: Int) -> Bool {
  opaque
  0 <= line <= @beats()
    and (every other in 0..line { @miss(line, part, whole) < @miss(other, part, whole) })
    and (every other in line..=@beats() { @miss(line, part, whole) <= @miss(other, part, whole) })
}

// The line that's nearest to `part / whole` of the way through the music.
pub fn Music.nearest_line(self, part: Int, whole: Int) -> Int {
  require 0 <= part < whole
  claim never panics
  claim terminates
  claim 0 <= result <= @beats() and @is_nearest(result, part, whole)

  // An hour in microseconds, times another, is too large for an Int.
  wanted = i128(@length()) * part
  beat = @beat_at(Int(wanted / whole))
  prove every other in 0..=@beats() {
    (if other < beat { @miss(beat, part, whole) < @miss(other, part, whole) })
      and (if other > beat { @miss(beat + 1, part, whole) <= @miss(other, part, whole) })
  } by {
    ends_are_nearest(self, beat, other, part, whole)
  }

  prove (@miss(beat, part, whole) <= @miss(beat + 1, part, whole))
    == (2 * wanted <= (@time_before(beat) + @time_before(beat + 1)) * whole)
  if 2 * wanted <= i128(@time_of(beat) + @time_of(beat + 1)) * whole { beat } else { beat + 1 }
}

// Whether a whole beat of the song that's playing starts at this time.
pub spec fn Music.is_on_a_beat(self, time: Int) -> Bool {
  any position, song in @songs {
    since_first = time - @start_of(position) - song.first_beat
    since_first >= 0
      and since_first % song.beat_length == 0
      and time + song.beat_length <= @start_of(position + 1)
  }
}

// No slide can flash by faster than a beat of the song that it starts in.
pub proof fn lines_are_a_beat_apart(music: Music, from: Int, to: Int) {
  require 0 <= from < to <= music.beats()
  claim music.time_of(to) - music.time_of(from) >= music.songs[music.song_at(from)].beat_length
}
