// The scales that a pattern can be played in. They all stand on D, which the generators hum.
import ./pattern { Pitch }

pub table Scale | title: Str | semitones: [Int] {
  dusk          | "Dusk"     | [0, 3, 5, 7, 10, 12, 14, 17]
  daylight      | "Daylight" | [0, 2, 4, 7, 9, 12, 14, 16]
  rain          | "Rain"     | [0, 2, 3, 7, 8, 12, 14, 15]
  copper        | "Copper"   | [0, 4, 5, 7, 11, 12, 16, 19]
}

const note_names: [Str] = ["C", "C♯", "D", "E♭", "E", "F", "F♯", "G", "A♭", "A", "B♭", "B"]

// These are MIDI's numbers for D4 and A4.
const root_key = 62
const concert_a_key = 69

pub fn Scale.key_of(self, pitch: Pitch) -> Int { root_key + @semitones[pitch] }

pub fn Scale.note_name(self, pitch: Pitch) -> Text {
  key = @key_of(pitch)
  "{note_names[key % 12]}{key / 12 - 1}"
}

pub fn Scale.hertz(self, pitch: Pitch) -> F64 {
  440.0 * 2.0.pow(F64(@key_of(pitch) - concert_a_key) / 12.0)
}

expect Scale.dusk.note_name(4) == "C5" and Scale.daylight.note_name(7) == "F♯5"
expect Scale.dusk.hertz(3) == 440.0 and Scale.rain.hertz(0).to_fixed(2) == "293.66"

test "every scale rises, so a higher place in it is a higher note" (scale: Scale, pitch: Pitch) {
  if pitch > 0 { expect scale.hertz(pitch) > scale.hertz(pitch - 1) }
}
