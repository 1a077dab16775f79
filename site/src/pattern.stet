// The pattern that both generators play, and what they sound like together.

pub const pitch_count = 8
pub const min_steps = 4
pub const max_steps = 16

// A place in the scale, counted from its lowest note.
pub type Pitch = Int where 0 <= it < pitch_count

// A loop of steps, each of which is a note or a rest.
pub type Pattern = List<Pitch?> where min_steps <= it.size <= max_steps

// An alignment is named by its lead, which is how many steps ahead the drifting generator is.
pub type Lead = Int where 0 <= it < max_steps

// What's heard on one step. It doesn't say which generator plays which note.
pub type Chord = silence | single(Pitch) | doubled(Pitch) | pair(low: Pitch, high: Pitch)

pub fn chord_of(one: Pitch?, other: Pitch?) -> Chord {
  match (one, other) {
    (none, none) => :silence
    (some(pitch), none) | (none, some(pitch)) => :single(pitch)
    (some(a), some(b)) => if a == b { :doubled(a) } else { :pair(min(a, b), max(a, b)) }
  }
}

// A chord forgets who played what, and nothing else.
pub proof fn chords_match_when_their_notes_do(a: Pitch?, b: Pitch?, c: Pitch?, d: Pitch?) {
  claim (chord_of(a, b) == chord_of(c, d)) == ((a == c and b == d) or (a == d and b == c))
}

// What's heard on each of the steady generator's steps, while the two are locked `lead` apart.
pub fn combined(pattern: Pattern, lead: Lead) -> List<Chord> {
  claim result.size == pattern.size
  claim every step in 0..pattern.size {
    result[step] == chord_of(pattern[step], pattern[(step + lead) % pattern.size])
  }

  List.filled_by(
    pattern.size,
    step => chord_of(pattern[step], pattern[(step + lead) % pattern.size]),
  )
}

// Reads a pattern such as "14.6", where a digit is a pitch from 1 up and a dot is a rest.
pub fn read_pattern(text: Str) -> Pattern? {
  var steps = List<Pitch?>()
  for symbol in text.bytes {
    if symbol == '.' {
      steps.push(none)
    } else {
      steps.push(try Pitch.of(Int(try symbol.to_digit(10)) - 1))
    }
  }

  Pattern.of(steps)
}

pub fn write_steps(steps: [Pitch?]) -> Text {
  steps.map(step => if step is some(pitch) { "{pitch + 1}" } else { "." }).join("")
}
