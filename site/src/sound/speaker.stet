// Plays the music from wherever the playhead is.
import browser
import ../rules/music { Music, second }
import ../state/media
import ../state/player
import ../state/project
import ./recordings
import ./tune { Note }

// Notes are scheduled this many seconds ahead, so that a busy page doesn't make them late.
const lookahead = 2.0

pub var is_muted = false

// A browser allows sound only after a click or a key press, so this is made for the first play.
var audio: AudioContext? = none

// Everything is played through this, so that disconnecting it stops what's already scheduled.
var output: GainNode? = none

// The organizer's own music, once it's ready to play.
var decoded: AudioBuffer? = none
var decodings = 0

live song = project.settled.music
live recording = @song.songs[0].recording
live file = media.file_of(@recording)

// A show that was opened from a file names its recording, but this browser may not have it.
pub live is_recording_missing = media.is_loaded and @recording is not none and @file is none

pub fn toggle_mute() { @is_muted = not @is_muted }

task decode_recording {
  restart on @recording, @is_recording_missing, media.is_loaded

  @decoded = none
  @decoded = await recordings.decode(@file else return, 44_100)
  @decodings += 1
}

task follow_playhead {
  restart on player.is_playing, player.jumps, @is_muted, @song, @recording, @decodings

  if @output.take() is some(previous) { previous.disconnect() }
  if not player.is_playing or @is_muted or not window.supports("AudioContext") { return }
  context = @audio else AudioContext()
  @audio = context
  await context.resume() catch _ { return }

  bus = GainNode(context)
  bus.connect(context.destination)
  @output = bus

  // A wireless speaker can lag by a good part of a beat, so the sound is sent that much early.
  lag = if context.supports("outputLatency") { context.output_latency } else { 0.0 }
  origin = context.current_time - in_seconds(player.time) - lag
  if @recording is none { return await play_tune(context, bus, origin, copy @song) }

  source = AudioBufferSourceNode(context, buffer: @decoded else return)
  source.connect(bus)
  source.start(0, context.current_time - origin)
}

fn in_seconds(time: Int) -> F64 { F64(time) / F64(second) }

// `origin` is when the music began, by the context's clock.
fn play_tune(context: AudioContext, bus: GainNode, origin: F64, music: Music) {
  beat_seconds = in_seconds(music.songs[0].beat_length)
  for beat in player.beat..music.beats() {
    start = origin + in_seconds(music.time_of(beat))
    while start > context.current_time + lookahead { await sleep(200ms) }
    for note in tune.notes_on(beat, music.beats()) {
      at = max(start + note.delay * beat_seconds, context.current_time)
      pluck(context, bus, note, at, at + note.length * beat_seconds)
    }
  }
}

fn pluck(context: AudioContext, bus: GainNode, note: Note, start: F64, end: F64) {
  tone = OscillatorNode(context, frequency: note.frequency(), type: :triangle)
  volume = GainNode(context, gain: 0.0)
  volume.gain.set_value_at_time(0.0, start)
  volume.gain.linear_ramp_to_value_at_time(note.volume, start + 0.006)
  volume.gain.exponential_ramp_to_value_at_time(0.0005, end)
  tone.connect(volume)
  volume.connect(bus)
  tone.start(start)
  tone.stop(end)
}
