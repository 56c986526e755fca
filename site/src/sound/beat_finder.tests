import random

// A drum on each beat and a softer one between them, over a steady hiss.
pub fn drumming(tempo: F64, first_beat: F64, seconds: Int) -> List<F32> {
  var noise = random.new(7)
  var samples = List<F32>()
  for index in 0..seconds * sample_rate {
    time = F64(index) / F64(sample_rate)
    halves = (time - first_beat) * tempo / 30.0
    since = (halves - halves.floor()) * 30.0 / tempo
    volume = if halves < 0.0 { 0.0 } else if (halves.to_int() else 0) % 2 == 0 { 0.7 } else { 0.25 }
    samples.push(
      F32(volume * (-since * 30.0).exp() * (since * 1400.0).sin() + (noise.float() - 0.5) * 0.1)
    )
  }

  samples
}

test "the first and the last beat are both found to within 20 ms" {
  for (tempo, first_beat) in [(72.0, 0.5), (97.3, 0.21), (120.0, 0.0), (143.0, 0.33)] {
    pulse = find_pulse(drumming(tempo, first_beat, 20)) else panic("drumming has a pulse")
    for beat in [0, (19.0 * tempo / 60.0).to_int() else 0] {
      found = F64(pulse.first_beat + beat * pulse.beat_length) / F64(second)
      expect (found - first_beat - F64(beat) * 60.0 / tempo).abs() < 0.02
    }
  }
}

test "silence and scraps have no pulse" {
  expect find_pulse(List.filled(10 * sample_rate, F32(0.0))) is none
  expect find_pulse(drumming(120.0, 0.0, 3)) is none
  expect find_pulse([]) is none
}
