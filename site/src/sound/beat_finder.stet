// Guesses where a recording's beats are. It assumes one steady tempo, and goes by the moments when
// the sound suddenly gets louder.
import ../rules/music { second }

pub const sample_rate = 8000

const frames_a_second = 100
const frame_size = sample_rate / frames_a_second

// The periods of 180 and 60 beats a minute, in frames.
const shortest_period = 33
const longest_period = 100

// A beat fits at twice or half its tempo too, so the one nearest 110 a minute is favored.
const usual_period = 55.0

// The work grows with the square of the length, and this much is plenty.
const most_frames = 5 * 60 * frames_a_second

// Both are in microseconds.
pub data Pulse { beat_length: Int, first_beat: Int }

// A row of evenly spaced beats, in frames, and how well they land on the onsets.
data Comb { period: F64, phase: Int, strength: F64 }

// Returns none for silence, or for a recording of less than four seconds.
pub fn find_pulse(samples: [F32]) -> Pulse? {
  onsets = onsets_in(samples[..min(samples.size, most_frames * frame_size)])
  if onsets.size < 4 * longest_period or onsets.all(onset => onset == 0.0) { return none }

  periods = List.filled_by(longest_period - shortest_period + 1, i => shortest_period + i)
  rough = try periods.max_by(period => likeness(onsets, period))
  comb = refine(onsets, rough)
  Pulse {
    beat_length: try (comb.period * F64(second / frames_a_second)).round().to_int(),
    first_beat: comb.phase * second / frames_a_second,
  }
}

// How much louder each frame is than the last, spread a little so that a near miss still counts.
fn onsets_in(samples: [F32]) -> List<F64> {
  loudness = List.filled_by(samples.size / frame_size, frame => {
    var energy = 0.0
    for sample in samples[frame * frame_size..(frame + 1) * frame_size] {
      energy += F64(sample * sample)
    }

    energy.sqrt()
  })

  rises = List.filled_by(loudness.size, i => max(loudness[i] - (loudness.get(i - 1) else 0.0), 0.0))
  List.filled_by(
    rises.size,
    i => rises[i] + ((rises.get(i - 1) else 0.0) + (rises.get(i + 1) else 0.0)) / 2.0,
  )
}

// How alike the onsets are to themselves, one and two periods later.
fn likeness(onsets: [F64], period: Int) -> F64 {
  var total = 0.0
  for i in 2 * period..onsets.size {
    total += onsets[i] * (onsets[i - period] + onsets[i - 2 * period])
  }

  octaves_off = (F64(period) / usual_period).log2()
  total * (-octaves_off * octaves_off / 2.0).exp()
}

// Tries periods so close together that the last beat moves by only a frame from one to the next.
fn refine(onsets: [F64], rough: Int) -> Comb {
  steps = onsets.size / rough
  var best = Comb { period: F64(rough), phase: 0, strength: 0.0 }
  for step in -steps..=steps {
    period = F64(rough) + F64(step) / F64(steps)
    for phase in 0..=rough {
      strength = sum_at_beats(onsets, period, phase)
      if strength > best.strength { best = Comb { period, phase, strength } }
    }
  }

  best
}

fn sum_at_beats(onsets: [F64], period: F64, phase: Int) -> F64 {
  var total = 0.0, at = F64(phase) + 0.5
  while at < F64(onsets.size) {
    total += onsets[at.to_int_clamped(0, onsets.size - 1)]
    at += period
  }

  total
}
