// The slides as cards along the beat grid, under the playhead.
import icons { Icon }
import ../rules/music { beats_per_bar }
import ../sound/speaker
import ../state/dialogs
import ../state/player
import ../state/project
import ../state/slides
import ../state/viewport
import ./cards { Cards }
import ./wording

// What the page's margins and the timeline's own take from the window, in pixels.
const margins = 76.0
const narrowest_beat = 10.0
const widest_beat = 64.0

var zoom = 1.0
var scrolled = 0.0

live room = viewport.width - margins
live beat_width = max(@room / F64(project.album.reel.beats), narrowest_beat) * @zoom

// The grid's beats are all drawn alike, though the first and the last may be longer.
live playhead_x = {
  (start, end) =
    (project.album.music.time_of(player.beat), project.album.music.time_of(player.beat + 1))
  (F64(player.beat) + F64(player.time - start) / F64(end - start)) * @beat_width
}

task keep_playhead_in_view {
  restart on player.beat, @beat_width

  await next_draw()
  if @scrolled <= @playhead_x <= @scrolled + @room { return }
  Window.scroll("track", (@playhead_x - @room / 5.0).to_int_clamped(0, 1 << 24), 0)
}

pub view Timeline() {
  <section class="timeline panel" aria-label="Timeline">
    <Transport/>
    <div id="track" on.scroll={@scrolled = event.left}>
      <div
        class="track"
        style.width="{F64(project.album.reel.beats) * @beat_width}px"
        style.--beat="{@beat_width}px"
        style.--bar="{@beat_width * F64(beats_per_bar)}px"
      >
        <SongMarks/>
        <Ruler/>
        <Cards beat_width={@beat_width}/>
        <div class="playhead" style.translate="{@playhead_x}px"></div>
      </div>
    </div>
  </section>
}

view Transport() {
  <div class="transport">
    <button class="primary play" on.click={player.toggle()}>
      if player.is_playing {
        <Icon name={icons.pause}/>"Pause"
      } else {
        <Icon name={icons.play}/>"Play"
      }
    </button>
    <button
      class="ghost icon"
      aria-label="Go to the start"
      data-tip="Go to the start"
      on.click={player.seek(0)}
    >
      <Icon name={icons.skip_back}/>
    </button>
    <button
      class="ghost icon"
      aria-label="Go to the end"
      data-tip="Go to the end"
      on.click={player.seek(project.album.reel.beats)}
    >
      <Icon name={icons.skip_forward}/>
    </button>
    <span class="clock">
      "{wording.clock(player.time)} / {wording.clock(project.album.music.length())}"
    </span>
    <MusicButtons/>
    <span class="tools">
      <button class="ghost" on.click={slides.sort_by_date()}>
        <Icon name={icons.calendar_arrow_up}/>"Sort by date"
      </button>
      <button class="ghost" on.click={project.change(album => album.even_out())}>
        <Icon name={icons.columns_3}/>"Even out"
      </button>
      <button
        class="ghost icon"
        aria-label="Narrower beats"
        data-tip="Narrower beats"
        disabled={@zoom == 1.0}
        on.click={@zoom /= 2.0}
      >
        <Icon name={icons.zoom_out}/>
      </button>
      <button
        class="ghost icon"
        aria-label="Wider beats"
        data-tip="Wider beats"
        disabled={@beat_width >= widest_beat}
        on.click={@zoom *= 2.0}
      >
        <Icon name={icons.zoom_in}/>
      </button>
    </span>
  </div>
}

view MusicButtons() {
  live music = project.settled.music
  live name = if @music.songs is [only] { wording.song(only) } else { "{@music.songs.size} songs" }
  live mute_label = if speaker.is_muted { "Turn the sound on" } else { "Turn the sound off" }

  <button
    class="song"
    aria-label="Change the music"
    data-tip="Change the music"
    on.click={dialogs.open(:music)}
  >
    <Icon name={icons.music}/>
    <span>"{@name} · {@music.beats().with_noun("beat", "beats")}"</span>
  </button>
  <button
    class="ghost icon"
    aria-label={@mute_label}
    data-tip={@mute_label}
    on.click={speaker.toggle_mute()}
  >
    <Icon name={if speaker.is_muted { icons.volume_x } else { icons.volume_2 }}/>
  </button>
  if not speaker.missing.is_empty() {
    <span class="warning" role="status">
      "This browser doesn't have {wording.listed(speaker.missing.map(it => it.name), most: speaker.missing.size)}. "
      if speaker.missing.size == 1 {
        "Choose it again to hear it."
      } else {
        "Choose them again to hear them."
      }
    </span>
  }
}

// Each song has its own stretch of the grid, whose bars count from 1.
view SongMarks() {
  <div class="song-marks">
    for position, song in project.settled.music.songs key position {
      <div class="song-mark" style.width="{F64(song.beats()) * @beat_width}px">
        <strong>{wording.song(song)}</strong>
        <div class="bars" aria-hidden="true">
          for bar in 0..song.beats().ceil_div(beats_per_bar) { <span>{bar + 1}</span> }
        </div>
      </div>
    }
  </div>
}

// Where a line of the grid is, in words. The music's end counts on from its last song.
fn place_of(line: Int) -> Text {
  music = project.settled.music
  position = music.song_at(line)
  beat = line - music.first_line(position)
  numbers = "{beat / beats_per_bar + 1}, beat {beat % beats_per_bar + 1}"
  if music.songs.size == 1 {
    "Bar {numbers}"
  } else {
    "{music.songs[position].name()}, bar {numbers}"
  }
}

// The browser's own slider lies unseen over the bar numbers, and brings its keys and its dragging.
view Ruler() {
  live beats = project.album.reel.beats
  live line = if player.is_at_end { @beats } else { player.beat }

  <div class="ruler">
    <input
      type="range"
      aria-label="Playhead"
      aria-valuetext={place_of(@line)}
      min="0"
      max={@beats}
      value={@line}
      on.input={player.seek(value)}
      on.keydown.space.prevent={player.toggle()}
    />
  </div>
}
