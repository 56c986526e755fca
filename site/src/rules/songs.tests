// What becomes of the cuts when the songs change.
import ./album { Album }
import ./helpers {
  album_of, cuts, dance_album, lengths, medley, music_box, polka, shown, trim, waltz,
}
import ./music { BeatLength, Song, second }
import ./reel { CrowdedSong, TooFewBeats }

test "with several songs, evening out goes by time" {
  var album = dance_album()
  album.even_out()
  expect lengths(album) == [3, 3, 4, 6] and cuts(album) == [3500, 6500, 10_500]
}

test "correcting a song leaves the other's cuts, and the one on its own first beat" {
  var album = dance_album()
  album.correct_songs(medley([waltz, Song { ..polka, beat_length: second }]))
  expect lengths(album) == [4, 4, 2, 2] and cuts(album) == [4500, 9500, 11_500]

  album = dance_album()
  album.correct_songs(medley([music_box(2, 60), polka]))
  expect lengths(album) == [4, 4, 4, 4] and cuts(album) == [4000, 8200, 10_200]
  expect album.music.length() == 12_400_000
}

test "a correction is refused just if more slides start in the song than it would have beats" {
  slower = medley([waltz, Song { ..polka, beat_length: 1_500_000 }])
  var album = dance_album(beats: [8, 2, 2, 4])
  expect album.correct_songs(slower) fails CrowdedSong { position: 1, slides: 3 }
  expect album == dance_album(beats: [8, 2, 2, 4])

  album = dance_album(beats: [7, 7, 1, 1])
  album.correct_songs(slower)
  expect lengths(album) == [7, 1, 1, 1]
}

test "adding, moving or removing a song stretches the whole show" {
  (slow, fast) = (music_box(2, 60), music_box(4, 120))
  var album = album_of(0, [[], [], []], [2, 2, 4])
  album.rearrange_songs(medley([slow, fast]))
  expect lengths(album) == [4, 4, 16]
  album.rearrange_songs(medley([fast, slow]))
  expect lengths(album) == [8, 8, 8]
  album.rearrange_songs(medley([slow]))
  expect lengths(album) == [2, 2, 4]

  album = album_of(0, List.filled(9, List<Int>()), List.filled(9, 1))
  album.rearrange_songs(medley([slow, fast]))
  expect album.rearrange_songs(medley([slow])) fails TooFewBeats {}
}

test "the nearest beat is the earlier on a tie, and gives way to leave each slide a beat" {
  for (before, after) in [
    ([3, 5, 8], [1, 3, 4]),
    ([1, 1, 14], [1, 1, 6]),
    ([14, 1, 1], [6, 1, 1]),
  ] {
    var album = album_of(0, [[], [], []], before)
    album.rearrange_songs(medley([music_box(1, 60), music_box(1, 60)]))
    expect lengths(album) == after
  }
}

test "an hour of music is stretched exactly" {
  var album = album_of(0, [[], [], []], [1, 3598, 1])
  album.rearrange_songs(medley([music_box(1800, 240), music_box(450, 60)]))
  expect cuts(album) == [1000, 3_599_000] and lengths(album) == [4, 8995, 1]
}

type FewBeats = Int where 1 <= it <= 12
type Quarters = Int where 0 <= it <= 6

// Round numbers make for ties, and the others for everything else.
data Tune {
  beats: FewBeats,
  beat_length: BeatLength,
  lead_in: Quarters,
  spare: u32,
  is_round: Bool,
}

type Tunes = List<Tune> where 1 <= it.size <= 4

fn Tune.song(self) -> Song {
  beat = if @is_round { @beat_length / 250_000 * 250_000 } else { Int(@beat_length) }
  (first, tail) = (@lead_in * 250_000, if @is_round { 0 } else { Int(@spare) % beat })
  Song.of(first + @beats * beat + tail, beat, first_beat: first) else panic("it has a beat")
}

// A show with a cut on each of these beats that it has. Its first photo is pinned.
fn show_to(songs: [Song], beats: [u8]) -> Album {
  total = medley(songs).beats()
  lines = Set.of(beats.map(beat => Int(beat) % total) + [0, total]).keys().sorted()
  spans = List.filled_by(lines.size - 1, i => lines[i + 1] - lines[i])
  var album = album_of(0, spans.map(_ => List<Int>()), spans)
  album.rearrange_songs(medley(songs)) catch _ { panic("it has as many beats as before") }
  trim(edit album, spans)
  album.set_pinned(0, true)
  album
}

// The slow model lists every whole beat of every song, and searches them.
data Tick { song: Int, number: Int, time: Int }

fn ticks_of(songs: [Song]) -> List<Tick> {
  var ticks = List<Tick>(), start = 0
  for position, song in songs {
    var time = song.first_beat + 0, number = 0
    while time + song.beat_length <= song.length {
      ticks.push(Tick { song: position, number, time: start + time })
      (time, number) = (time + song.beat_length, number + 1)
    }

    start += song.length
  }

  ticks
}

fn ticks_cut(album: Album) -> List<Tick> {
  ticks = ticks_of(album.music.songs)
  List.filled_by(album.reel.slides.size, position => ticks[lengths(album)[..position].sum()])
}

// For each part of the whole, the nearest beat that leaves room for the other slides.
fn nearest_ticks(songs: [Song], parts: [Int], whole: Int) -> List<Tick> {
  (ticks, length) = (ticks_of(songs), songs.sum(song => song.length))
  var chosen: List<Tick> = [ticks[0]]
  for index, part in parts {
    free = ticks[..ticks.size - (parts.size - 1 - index)].filter(it => it.time > chosen[index].time)
    chosen.push(free.min_by(it => (it.time * whole - length * part).abs()) else panic("no room"))
  }

  chosen
}

test "other songs put each cut where a search of every beat does" (
  from: Tunes,
  to: Tunes,
  beats: List<u8>,
) {
  (before, songs) = (show_to(from.map(it => it.song()), beats), to.map(it => it.song()))
  var after = copy before
  if ticks_of(songs).size < before.reel.slides.size {
    expect after.rearrange_songs(medley(songs)) fails TooFewBeats {}
    expect after == before
    return
  }

  after.rearrange_songs(medley(songs))
  times = ticks_cut(before)[1..].map(tick => tick.time)
  expect ticks_cut(after) == nearest_ticks(songs, times, before.music.length())
  expect shown(after) == shown(before) and after.photos == before.photos
}

test "evening out puts each cut where a search of every beat does" (
  first: Tune,
  rest: Tunes,
  beats: List<u8>,
) {
  songs = [first.song()] + rest.map(it => it.song())
  var album = show_to(songs, beats)
  album.even_out()
  count = album.reel.slides.size
  expect ticks_cut(album) == nearest_ticks(songs, List.filled_by(count - 1, i => i + 1), count)
  expect cuts(album) == ticks_cut(album)[1..].map(tick => tick.time / 1000)
}

test "a correction stretches the song's own cuts over its beats, and no others" (
  tunes: Tunes,
  which: u8,
  corrected: Tune,
  beats: List<u8>,
) {
  var songs = tunes.map(it => it.song())
  before = show_to(songs, beats)
  position = Int(which) % songs.size
  songs[position] = corrected.song()
  own = ticks_cut(before).filter(tick => tick.song == position)
  var after = copy before
  if own.size > corrected.beats {
    expect after.correct_songs(medley(songs)) fails CrowdedSong { .. }
    expect after == before
    return
  }

  var numbers = List<Int>()
  for index, tick in own {
    exact = F64(tick.number * corrected.beats) / F64(tunes[position].beats)
    var number = (exact + 0.5).floor().to_int() else panic("it's a small number")
    while numbers.any(taken => taken >= number) { number += 1 }
    numbers.push(min(number, corrected.beats - (own.size - index)))
  }

  after.correct_songs(medley(songs))
  for (was, now) in List.filled_by(
    shown(before).size,
    i => (ticks_cut(before)[i], ticks_cut(after)[i]),
  ) {
    expect now.song == was.song and (now.song == position or now.number == was.number)
  }

  expect ticks_cut(after).filter(tick => tick.song == position).map(tick => tick.number) == numbers
  expect shown(after) == shown(before) and after.photos == before.photos
}
