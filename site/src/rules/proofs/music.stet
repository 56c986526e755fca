// Why a line's time is the sum of the beats before it, and why only two lines can be the nearest.
part of music

// Each song's beats come after those of the songs before it.
pub proof fn songs_are_in_order(music: Music, earlier: Size, later: Size) {
  require earlier <= later <= music.songs.size
  claim music.first_line(earlier) + (later - earlier) <= music.first_line(later)
}

// So a beat belongs to just one song.
pub proof fn has_one_song(music: Music, position: Size, beat: Int) {
  require position < music.songs.size
  require music.first_line(position) <= beat < music.first_line(position + 1)
  claim music.song_at(beat) == position
}

proof fn beats_add_up(music: Music, position: Size, line: Int) {
  require position < music.songs.size and line > 0
  require music.first_line(position) <= line < music.first_line(position + 1)

  spec song = music.songs[position]
  claim music.time_before(line)
    == music.start_of(position)
      + song.first_beat
      + (line - music.first_line(position)) * song.beat_length

  decreases line

  spec previous = if line == music.first_line(position) { position - 1 } else { position }
  has_one_song(music, previous, line - 1)
  if line > 1 { beats_add_up(music, previous, line - 1) }
}

proof fn beats_fill_the_songs(music: Music, line: Int) {
  require line >= music.beats()
  claim music.time_before(line) == music.length()
  decreases line

  if line > music.beats() {
    beats_fill_the_songs(music, line - 1)
  } else {
    has_one_song(music, music.songs.size - 1, line - 1)
    if line > 1 { beats_add_up(music, music.songs.size - 1, line - 1) }
  }
}

pub proof fn lines_are_in_order(music: Music, from: Int, to: Int) {
  require from <= to
  claim music.time_before(from) <= music.time_before(to) <= music.length()
  claim if 0 <= from < to <= music.beats() { music.time_before(from) < music.time_before(to) }

  beats_fill_the_songs(music, max(to, music.beats()))
}

// Any line before this beat, or after it, is farther from a time within it than one of its ends.
proof fn ends_are_nearest(music: Music, beat: Int, other: Int, part: Int, whole: Int) {
  require 0 <= beat < music.beats() and 0 <= other <= music.beats() and whole > 0
  require music.time_before(beat) * whole
    <= music.length() * part
    < music.time_before(beat + 1) * whole
  claim if other < beat {
    music.miss(beat, part, whole) < music.miss(other, part, whole)
  }

  claim if other > beat {
    music.miss(beat + 1, part, whole) <= music.miss(other, part, whole)
  }

  // Lines come in order of time, so the distance only grows on either side.
  if other < beat { lines_are_in_order(music, other, beat) }
  if other > beat { lines_are_in_order(music, beat + 1, other) }
}
