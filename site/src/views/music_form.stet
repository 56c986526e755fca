// Chooses the music. The slides stretch or squeeze to fill it.
import icons { Icon }
import uploads
import ../rules/attachment { Attachment }
import ../rules/music { Music, Song, beat_length_at, beats_per_bar, second }
import ../sound/recordings
import ../state/dialogs
import ../state/media
import ../state/player
import ../state/project
import ./form { Form }
import ./wording

type Bars = Int where 1 <= it <= 9999, "Give a number of bars from 1 to 9999."

// `file` is there if it has just been chosen, and isn't stored yet.
data Recording { attachment: Attachment, length: Int, file: File? = none }

pub view MusicForm() {
  live current = project.settled.music.songs[0]
  var opened = @current
  var recording =
    @current.recording.map(attachment => Recording { attachment, length: @current.length })

  var tempo: F64? = exact_tempo(@current)
  var first_beat: F64? = F64(@current.first_beat) / F64(second)
  var bars: Bars? = Bars.of(project.settled.reel.beats.ceil_div(beats_per_bar))
  var problem: Text? = none

  live song = music_from(@tempo, @recording, @first_beat, @bars)

  action choose(file: File) {
    restart if running

    @problem = none
    found = (await media.attachment_for(file), await recordings.listen_to(file))
    (some(attachment), some(heard)) = found else {
      @problem = "This browser can't play {Files.name(file)}."
      return
    }

    @recording = Recording { attachment, length: heard.length, file }

    // The show's own recording may be chosen again on another computer, and keeps its grid.
    known = @current.recording
    if known == attachment or known == attachment.without_checksum() {
      @tempo = exact_tempo(@current)
      @first_beat = F64(@current.first_beat) / F64(second)
      return
    }

    pulse = heard.pulse else {
      @problem = "No beat could be found in it, so type in its tempo."
      return
    }

    @tempo = rounded(60.0 * F64(second) / F64(pulse.beat_length), 2)
    @first_beat = F64(pulse.first_beat) / F64(second)
  }

  fn save() {
    if choose.running { return }
    if beat_length_at(@tempo else 0.0) is none {
      @problem = "Give a tempo from {music.slowest_tempo} to {music.fastest_tempo}."
    } else if @song is some(chosen) {
      @problem = use(chosen, @recording)
    } else {
      @problem = "The music has to last from one beat to {music.longest_minutes} minutes."
    }
  }

  <Form title="Music" problem={@problem} is_stale={() => @current != @opened} on.save={save()}>
    <div class="row">
      <strong class="source">
        if choose.running {
          "Listening for the beat…"
        } else {
          {@recording?.attachment.name else "The built-in music box"}
        }
      </strong>
      <uploads.FileButton
        accept="audio/*"
        multiple={false}
        on.files={for file in value { choose(file) }}
      >
        <Icon name={icons.file_music}/>"Choose a recording"
      </uploads.FileButton>
    </div>
    <label>"Beats a minute" <input inputmode="decimal" value={edit @tempo}/></label>
    if @recording is none {
      <label>"Bars of four beats" <input inputmode="numeric" value={edit @bars}/></label>
    } else {
      <label>
        "Seconds before the first beat" <input inputmode="decimal" value={edit @first_beat}/>
      </label>
      <small class="muted">
        "These are guessed from the recording, for a steady beat. Correct them if the cuts feel off."
      </small>
    }
    if @song is some(chosen) {
      <p role="status">
        "The slides will fill {chosen.beats().with_noun("beat", "beats")}, which take {wording.clock(chosen.length)}."
      </p>
    }
    view extra_buttons() {
      if @recording is not none {
        <button type="button" class="ghost" on.click={@recording = none}>
          "Use the music box"
        </button>
      }
    }
  </Form>
}

fn rounded(number: F64, decimals: Int) -> F64 {
  scale = F64(10.pow(decimals))
  (number * scale).round() / scale
}

// The tempo with the fewest decimals that gives the same beat, so that saving it moves no cut.
fn exact_tempo(song: Song) -> F64 {
  roundings = List.filled_by(6, decimals => rounded(song.tempo(), decimals))
  roundings.first_where(tempo => beat_length_at(tempo) == song.beat_length)
    else panic("five decimals are finer than a microsecond, even at the slowest tempo")
}

fn music_from(tempo: F64?, recording: Recording?, first_beat: F64?, bars: Bars?) -> Song? {
  beat = try beat_length_at(try tempo)
  length = recording?.length else return Song.of((try bars) * beats_per_bar * beat, beat)
  Song.of(length, beat, first_beat: try ((first_beat else 0.0) * F64(second)).round().to_int())
}

// Returns why the music can't be used, if it can't.
fn use(song: Song, recording: Recording?) -> Text? {
  project.change(album => album.correct_songs(Music(Song {
    ..song,
    recording: recording?.attachment,
  }))) catch _ {
    return "That's too short for {project.settled.reel.slides.size} slides, which need a beat each."
  }

  if recording is some(chosen) and chosen.file is some(file) { media.keep(chosen.attachment, file) }
  player.seek(0)
  dialogs.close()
  none
}
