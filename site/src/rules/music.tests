import ./helpers { medley, polka, waltz }

// Ten seconds at 120 beats a minute, whose first beat comes 0.3 seconds in.
const song = Song { length: 10 * second, beat_length: 500_000, first_beat: 300_000 }

test "the grid covers the music from its start to its end" {
  expect song.beats() == 19
  expect [0, 1, 2, 18, 19].map(line => Music(song).time_of(line))
    == [0, 800_000, 1_300_000, 9_300_000, 10_000_000]
}

test "a time belongs to the beat that's playing" {
  expect [0, 799_999, 800_000, 9_900_000, 10_000_000].map(time => Music(song).beat_at(time))
    == [0, 0, 1, 18, 18]
}

test "a tempo is turned into the length of a beat" {
  expect beat_length_at(120.0) == 500_000
  expect beat_length_at(92.5) == 648_649
  expect [0.0, -60.0, 39.9, 240.1].all(tempo => beat_length_at(tempo) is none)
  expect song.tempo() == 120.0
}

test "music needs room for a beat, and lasts an hour at most" {
  expect Song.of(second, 500_000, first_beat: 500_000) is not none
  expect Song.of(second, 500_000, first_beat: 500_001) is none
  expect Song.of(3601 * second, 500_000) is none
}

test "the time between two songs' beats lengthens the last beat of the first" {
  music = medley([waltz, polka])
  expect music.beats() == 16 and music.length() == 13_700_000
  expect [0, 1, 7, 8, 9, 15, 16].map(line => music.time_of(line) / 1000)
    == [0, 1500, 7500, 9500, 10_000, 13_000, 13_700]
  expect [8_500_000, 9_300_000, 9_499_999, 9_500_000].map(time => music.beat_at(time))
    == [7, 7, 7, 8]
  expect [0, 7, 8, 15].map(beat => music.song_at(beat)) == [0, 0, 1, 1]
}

test "there's at least one song, and an hour at most in all" {
  half = Song { length: 1800 * second, beat_length: second }
  expect Music.of([half, half]) is not none
  expect Music.of([half, Song { ..half, length: half.length + 1 }]) is none
  expect Music.of([]) is none
}
