// What's left to play from the playhead on.
import ../rules/music { Music, Song }

// `start` is when the song begins in the show, and `skipped` is how much of it has gone by.
pub data Cue { song: Song, start: Int, skipped: Int }

// It goes by time, since a song's lead-in is part of the last beat of the song before.
pub fn cues_from(music: Music, time: Int) -> List<Cue> {
  List
    .filled_by(music.songs.size, position => {
      start = music.start_of(position)
      Cue { song: music.songs[position], start, skipped: max(time - start, 0) }
    })
    .filter(cue => cue.skipped < cue.song.length)
}

// The song's own beat that's playing as it's taken up.
pub fn Cue.beat(self) -> Int { Music(@song).beat_at(@skipped) }
