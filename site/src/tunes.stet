// The beeps and jingles, as lists of tones.

// `pitch` is in hertz, and the times are in seconds.
pub data Tone { pitch: F64, start: F64, length: F64 }

const keypad_rows: [F64; 4] = [697.0, 770.0, 852.0, 941.0]
const keypad_columns: [F64; 3] = [1209.0, 1336.0, 1477.0]

// A telephone's own pair of tones for each digit, and then two rings.
pub fn dialing(number: Str) -> List<Tone> {
  var tones = List<Tone>()
  for place, digit in number.bytes {
    button = "123456789*0#".find(digit) else continue
    for pitch in [keypad_rows[button / 3], keypad_columns[button % 3]] {
      tones.push(Tone { pitch, start: F64(place) * 0.14, length: 0.1 })
    }
  }

  for start in [0.95, 1.55] {
    for pitch in [400.0, 450.0] { tones.push(Tone { pitch, start, length: 0.45 }) }
  }

  tones
}

expect dialing("50")[..4].map(tone => tone.pitch) == [770.0, 1336.0, 941.0, 1336.0]

// Each note is so many semitones above a C.
fn melody(notes: [Int], beat: F64) -> List<Tone> {
  List.filled_by(notes.size, k => Tone {
    pitch: 523.25 * 2.0.pow(F64(notes[k]) / 12.0),
    start: F64(k) * beat,
    length: beat * 1.6,
  })
}

pub const saw_light = melody([7, 12, 16, 12, 19], 0.08)
pub const saw_nothing = melody([4, 0], 0.14)
pub const lunch = melody([-9, -10, -11, -12], 0.2)
pub const wedding = melody([-5, 0, 0, 0, -5, 2, -1, 0, -5, 0, 4, 7, 12, 16, 19, 24], 0.22)
