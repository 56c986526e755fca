// The playhead. The slide under it is also the one that's selected.
import ./project

pub var is_playing = false

// The example opens part of the way through, where there are lit windows to see.
var playhead = if project.is_example { project.album.music.length() * 72 / 100 } else { 0 }

// Playback starts afresh whenever this changes.
pub var jumps = 0

// The music may have been shortened since the playhead was put where it is.
pub live time = min(@playhead, project.album.music.length())
pub live beat = project.album.music.beat_at(@time)
pub live position = project.album.reel.position_at(@beat)
pub live slide = project.album.reel.slides[@position]
pub live is_at_end = @time == project.album.music.length()

pub fn seek(line: Int) {
  @playhead = project.album.music.time_of(line)
  @jumps += 1
}

pub fn go_to_slide(position: Int) {
  if 0 <= position <= project.album.reel.slides.size { seek(project.album.reel.start_of(position)) }
}

pub fn pause() { @is_playing = false }

pub fn play_from_start() {
  seek(0)
  @is_playing = true
}

pub fn toggle() {
  if @is_at_end { play_from_start() } else { @is_playing = not @is_playing }
}

// The time is measured from the start, and not added up by frames, so it can't drift off the beat.
task advance {
  run while @is_playing
  restart on @jumps

  (from, started) = (@time, Clock.monotonic())
  while not @is_at_end {
    _ = await Window.next_frame()
    @playhead = from + (Clock.monotonic() - started).ms() * 1000
  }

  @is_playing = false
}
