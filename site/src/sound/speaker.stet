// Plays the music from wherever the playhead is.
import browser
import ../rules/attachment { Attachment }
import ../rules/music { Music, second }
import ../state/media
import ../state/player
import ../state/project
import ./cues { Cue, cues_from }
import ./recordings
import ./tune { Note }

// Notes are scheduled this many seconds ahead, so that a busy page doesn't make them late.
const lookahead = 2.0

pub var is_muted = false

// A browser allows sound only after a click or a key press, so this is made for the first play.
var audio: AudioContext? = none

// Everything is played through this, so that disconnecting it stops what's already scheduled.
var output: GainNode? = none

// The organizer's own recordings, once they're ready to play.
var decoded = Map<Attachment, AudioBuffer>()
var decodings = 0

live songs = project.settled.music
live wanted = Set.of(@songs.recordings())

// A show that was opened from a file names its recordings, but this browser may not have them.
pub live missing =
  @wanted.keys().filter(recording => media.is_loaded and media.file_of(recording) is none)

pub fn toggle_mute() { @is_muted = not @is_muted }

// They're taken one at a time, and the next is the one that would be heard soonest.
task decode_recordings {
  restart on @wanted, @missing, media.is_loaded

  wanted_now = copy @wanted
  @decoded.retain((recording, _) => wanted_now.has(recording))
  var waiting = wanted_now.filter(recording => not @decoded.has(recording))
  loop {
    coming = cues_from(@songs, player.time).filter_map(cue => cue.song.recording)
    recording = (coming + waiting.keys()).first_where(it => waiting.has(it)) else return
    _ = waiting.swap_remove(recording)
    file = media.file_of(recording) else continue
    sound = await recordings.decode(file, 44_100) else continue
    @decoded[recording] = sound
    @decodings += 1
  }
}

task follow_playhead {
  restart on player.is_playing, player.jumps, @is_muted, @songs, @decodings

  if @output.take() is some(previous) { previous.disconnect() }
  if not player.is_playing or @is_muted or not window.supports("AudioContext") { return }
  context = @audio else AudioContext()
  @audio = context
  await context.resume() catch _ { return }

  bus = GainNode(context)
  bus.connect(context.destination)
  @output = bus

  // A wireless speaker can lag by a good part of a beat, so the sound is sent that much early.
  lag = if context.supports("outputLatency") { context.output_latency } else { 0.0 }
  origin = context.current_time - in_seconds(player.time) - lag
  coming = cues_from(@songs, player.time)
  for cue in coming { play_recording(context, bus, origin, cue) }
  for cue in coming {
    if cue.song.recording is none { await play_tune(context, bus, origin, cue) }
  }
}

fn in_seconds(time: Int) -> F64 { F64(time) / F64(second) }

// `origin` is when the show began, by the context's clock. A recording that's missing is silent.
fn play_recording(context: AudioContext, bus: GainNode, origin: F64, cue: Cue) {
  sound = @decoded.get(cue.song.recording else return) else return
  start = origin + in_seconds(cue.start)
  from = max(start, context.current_time)
  left = start + in_seconds(cue.song.length) - from
  if left <= 0.0 { return }

  source = AudioBufferSourceNode(context, buffer: sound)
  source.connect(bus)
  source.start(from, from - start, left)
}

fn play_tune(context: AudioContext, bus: GainNode, origin: F64, cue: Cue) {
  beat_seconds = in_seconds(cue.song.beat_length)
  for beat in cue.beat()..cue.song.beats() {
    start = origin + in_seconds(cue.start + Music(cue.song).time_of(beat))
    while start > context.current_time + lookahead { await sleep(200ms) }
    for note in tune.notes_on(beat, cue.song.beats()) {
      at = max(start + note.delay * beat_seconds, context.current_time)
      pluck(context, bus, note, at, at + note.length * beat_seconds)
    }
  }
}

fn pluck(context: AudioContext, bus: GainNode, note: Note, start: F64, end: F64) {
  tone = OscillatorNode(context, frequency: note.frequency(), type: :triangle)
  volume = GainNode(context, gain: 0.0)
  volume.gain.set_value_at_time(0.0, start)
  volume.gain.linear_ramp_to_value_at_time(note.volume, start + 0.006)
  volume.gain.exponential_ramp_to_value_at_time(0.0005, end)
  tone.connect(volume)
  volume.connect(bus)
  tone.start(start)
  tone.stop(end)
}
