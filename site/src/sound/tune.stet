// A tune for a music box, which plays at any tempo and for any number of bars, so that there's
// always something to cut to.
import ../rules/music { beats_per_bar }

// `pitch` is a MIDI number, and `delay` and `length` are in beats.
pub data Note { pitch: Int, delay: F64 = 0.0, length: F64, volume: F64 }

data Bar { bass: Int, chord: List<Int>, melody: List<Int> }

// In a melody, this lets the note before it ring on.
const hold = 0

const verse: List<Bar> = [
  Bar { bass: 48, chord: [60, 64, 67], melody: [76, hold, 79, 76] },
  Bar { bass: 47, chord: [59, 62, 67], melody: [74, hold, hold, 71] },
  Bar { bass: 45, chord: [57, 60, 64], melody: [72, 74, 76, 81] },
  Bar { bass: 43, chord: [55, 59, 64], melody: [79, hold, hold, hold] },
  Bar { bass: 41, chord: [57, 60, 65], melody: [81, hold, 84, 81] },
  Bar { bass: 48, chord: [55, 60, 64], melody: [79, hold, 76, 72] },
  Bar { bass: 43, chord: [55, 59, 62], melody: [74, 77, 76, 74] },
  Bar { bass: 48, chord: [55, 60, 64], melody: [72, hold, hold, hold] },
]

// The bars are counted back from the end, so that a tune of any length finishes at home.
pub fn notes_on(beat: Int, beats: Int) -> List<Note> {
  bar = verse[(beat / beats_per_bar - beats.ceil_div(beats_per_bar)).floor_mod(verse.size)]
  step = beat % beats_per_bar
  var notes: List<Note> = [Note { pitch: bar.chord[step % 2], length: 1.0, volume: 0.1 }]
  if beat + 1 < beats {
    notes.push(Note { pitch: bar.chord[2], delay: 0.5, length: 0.8, volume: 0.05 })
  }

  if step % 2 == 0 {
    notes.push(Note { pitch: bar.bass, length: 2.5, volume: 0.22 })
  }

  if bar.melody[step] != hold {
    notes.push(Note { pitch: bar.melody[step], length: 3.0, volume: 0.17 })
  }

  notes
}

pub fn Note.frequency(self) -> F64 { 440.0 * 2.0.pow(F64(@pitch - 69) / 12.0) }

expect Note { pitch: 81, length: 1.0, volume: 1.0 }.frequency() == 880.0

test "every beat is sounded, and the last bar is the same however many there are" (bars: u8) {
  beats = (Int(bars) + 1) * beats_per_bar
  for beat in 0..beats { expect notes_on(beat, beats).any(note => note.delay == 0.0) }
  expect notes_on(beats - beats_per_bar, beats) == notes_on(0, beats_per_bar)
}
