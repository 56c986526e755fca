// A song as it stands in the music's form, where its numbers may be blank or wrong.
import ../rules/attachment { Attachment }
import ../rules/music { Song, beat_length_at, beats_per_bar, second }
import ../sound/recordings { Heard }

pub type Bars = Int where 1 <= it <= 9999, "Give a number of bars from 1 to 9999."

pub data Recording { attachment: Attachment, length: Int }

// A saved song's id is its position as the form opened, and a new one's is larger.
pub data Draft { key id: Int, recording: Recording?, tempo: F64?, first_beat: F64?, bars: Bars? }

pub fn Draft.new(id: Int, song: Song) -> Draft {
  Draft {
    id,
    recording: song.recording.map(attachment => Recording { attachment, length: song.length }),
    tempo: exact_tempo(song),
    first_beat: F64(song.first_beat) / F64(second),
    bars: Bars.of(song.beats().ceil_div(beats_per_bar)),
  }
}

pub fn Draft.name(self) -> Text { music.name_of(@recording?.attachment) }

pub fn Draft.has_tempo(self) -> Bool { beat_length_at(@tempo else 0.0) is not none }

pub fn Draft.song(self) -> Song? {
  beat = try beat_length_at(try @tempo)
  recording = @recording else return Song.of((try @bars) * beats_per_bar * beat, beat)
  first_beat = try ((@first_beat else 0.0) * F64(second)).round().to_int()
  Song.of(recording.length, beat, first_beat: first_beat, recording: recording.attachment)
}

// A recording that the show already has may be chosen again, as on another computer, and keeps its
// beats. Returns false if it's a new one in which no beat was found.
pub fn Draft.set_recording(edit self, attachment: Attachment, heard: Heard, saved: [Song]) -> Bool {
  own_first = saved.get(@id).map(song => List.filled(1, song)) else List<Song>()
  if (own_first + saved).first_where(song => attachment.is_named_by(song.recording))
      is some(known) {
    self = Draft(@id, Song { ..known, recording: attachment })
    return true
  }

  @recording = Recording { attachment, length: heard.length }
  pulse = heard.pulse else return false
  @tempo = rounded(60.0 * F64(second) / F64(pulse.beat_length), 2)
  @first_beat = F64(pulse.first_beat) / F64(second)
  true
}

fn rounded(number: F64, decimals: Int) -> F64 {
  scale = F64(10.pow(decimals))
  (number * scale).round() / scale
}

// The tempo with the fewest decimals that gives the same beat, so that saving it moves no cut.
fn exact_tempo(song: Song) -> F64 {
  roundings = List.filled_by(6, decimals => rounded(song.tempo(), decimals))
  roundings.first_where(tempo => beat_length_at(tempo) == song.beat_length)
    else panic("five decimals are finer than a microsecond, even at the slowest tempo")
}
