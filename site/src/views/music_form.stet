// Chooses the music. The slides stretch or squeeze to fill it.
import ../rules/music {
  Music, beat_length_at, beats_per_bar, fastest_tempo, longest_minutes, slowest_tempo,
}
import ../state/dialogs
import ../state/player
import ../state/project
import ./form { Form }
import ./wording

type Bars = Int where 1 <= it <= 9999, "Give a number of bars from 1 to 9999."

pub view MusicForm() {
  var tempo: F64? = rounded_tempo(project.settled.music)
  var bars: Bars? = Bars.of(project.settled.reel.beats.ceil_div(beats_per_bar))
  var problem: Text? = none

  live beat_length = beat_length_at(@tempo else 0.0)
  live chosen = if @beat_length is some(beat) {
    Music.of((@bars else 0) * beats_per_bar * beat, beat)
  } else {
    none
  }

  fn save() {
    if @beat_length is none {
      @problem = "Give a tempo from {slowest_tempo} to {fastest_tempo}."
    } else if @chosen is some(song) {
      @problem = use(song)
    } else {
      @problem = "The music has to last from one beat to {longest_minutes} minutes."
    }
  }

  <Form title="Music" problem={@problem} on.save={save()}>
    <label>"Beats a minute" <input inputmode="decimal" value={edit @tempo}/></label>
    <label>"Bars of four beats" <input inputmode="numeric" value={edit @bars}/></label>
    if @chosen is some(song) {
      <p class="muted" role="status">
        "The slides will fill {song.beats().with_noun("beat", "beats")}, which take {wording.clock(song.length)}."
      </p>
    }
  </Form>
}

fn rounded_tempo(song: Music) -> F64 { (song.tempo() * 100.0).round() / 100.0 }

// Returns why the music can't be used, if it can't.
fn use(song: Music) -> Text? {
  project.change(album => album.set_music(song)) catch _ {
    return "That's too short for {project.settled.reel.slides.size} slides, which need a beat each."
  }

  player.seek(0)
  dialogs.close()
  none
}
