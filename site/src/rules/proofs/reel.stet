// Why correcting songs keeps each cut in its own.
part of reel

proof fn starts_are_apart(reel: Reel, earlier: Size, later: Size) {
  require earlier <= later <= reel.slides.size
  claim reel.line_of(earlier) + (later - earlier) <= reel.line_of(later)
}

proof fn first_few_are_counted(reel: Reel, line: Int, few: Int, count: Size) {
  require 0 <= few and count <= reel.slides.size
  require every position in 0..reel.slides.size {
    (position < few) == (reel.line_of(position) < line)
  }

  claim reel.count_before(line, count) == min(few, count)

  if count > 0 { first_few_are_counted(reel, line, few, count - 1) }
}

proof fn later_are_not_counted(reel: Reel, line: Int, position: Size, count: Size) {
  require line <= reel.line_of(position) and count <= reel.slides.size
  claim reel.count_before(line, count) <= min(position, count)

  if count > 0 { later_are_not_counted(reel, line, position, count - 1) }
}

// Once the songs are corrected, a slide that starts on this line is in its own song, on its own
// beat if it has to be, and leaves a beat for each later slide that starts there.
spec fn Reel.may_start(self, position: Size, from: Music, to: Music, line: Int) -> Bool {
  if position >= @slides.size or from.songs.size != to.songs.size { return false }
  song = from.song_at(@line_of(position))
  (was, now) = (@line_of(position) - from.first_line(song), line - to.first_line(song))
  waiting = @count_before(from.first_line(song + 1), @slides.size) - position
  0 <= now <= to.songs[song].beats() - waiting
    and now < to.songs[song].beats()
    and (if was == 0 or to.songs[song].beats() == from.songs[song].beats() { now == was })
}

proof fn cuts_are_kept(before: Reel, from: Music, after: Reel, to: Music) {
  require before.beats == from.beats() and before.slides.size == after.slides.size
  require every position in 0..before.slides.size {
    before.may_start(position, from, to, after.line_of(position))
  }

  claim keeps_cuts_in_songs(before, from, after, to)

  prove every position in 0..before.slides.size {
    every song in 0..from.songs.size {
      if 0 <= before.line_of(position) - from.first_line(song) < from.songs[song].beats() {
        from.song_at(before.line_of(position)) == song
      }
    }
  } by {
    music.has_one_song(from, song, before.line_of(position))
  }
}

// If the wanted lines are in order and within the music, no cut has to give way.
proof fn starts_as_wanted(reel: Reel, lines: [Int], position: Size) {
  require position < lines.size == reel.slides.size
  require lines[0] == 0 and lines[lines.size - 1] < reel.beats
  require every i in 1..lines.size { lines[i - 1] < lines[i] and reel.starts_near(i, lines[i]) }
  claim reel.line_of(position) == lines[position]
  decreases position

  if position > 0 { starts_as_wanted(reel, lines, position - 1) }
}
