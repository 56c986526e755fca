// Reads the organizer's own music.
import browser
import ../rules/music { second }
import ./beat_finder { Pulse }

// `length` is in microseconds.
pub data Heard { length: Int, pulse: Pulse? }

// Returns none if the browser can't play this kind of file.
pub fn decode(file: File, sample_rate: Int) -> AudioBuffer? {
  if not window.supports("OfflineAudioContext") { return none }
  bytes = await file.array_buffer() catch _ { return none }
  await OfflineAudioContext(1, 1, sample_rate).decode_audio_data(bytes) catch _ { return none }
}

pub fn listen_to(file: File) -> Heard? {
  sound = try await decode(file, beat_finder.sample_rate)
  Heard {
    length: try (sound.duration * F64(second)).round().to_int(),
    pulse: beat_finder.find_pulse(sound.get_channel_data(0).list()),
  }
}
