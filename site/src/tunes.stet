// The hidden tunes. The ear sorts quick notes by register and not by who played them, so it hears
// the high notes of both generators as one line and the low notes as another. The notes that both
// play at once are louder, and make a third.
import ./pattern { Chord, Lead, Pattern, Pitch, combined }

pub table Tune | title: Str | meaning: Str {
  high         | "High"     | "top notes above the line"
  low          | "Low"      | "bottom notes below the line"
  doubled      | "Doubled"  | "notes that both play at once"
}

// The lowest pitch that counts as high. It's halfway up the pattern's own range, so that a pattern
// that's written low on the grid still has a high tune.
pub fn split(pattern: Pattern) -> Pitch {
  // A pitch is high when it's at least as near to the highest note as to the lowest.
  claim every lowest: Pitch, highest: Pitch, pitch: Pitch {
    if spans(pattern, lowest, highest) { (pitch >= result) == (highest - pitch <= pitch - lowest) }
  }

  pitches = pattern.filter_map(step => step)
  ((pitches.min() else 0) + (pitches.max() else 0) + 1) / 2
}

spec fn spans(pattern: Pattern, lowest: Pitch, highest: Pitch) -> Bool {
  pattern.has(lowest) and pattern.has(highest) and every note in pattern {
    if note is some(pitch) { lowest <= pitch <= highest }
  }
}

fn pick(tune: Tune, chord: Chord, split: Pitch) -> Pitch? {
  (bottom, top) = match chord {
    :silence => return none
    :single(pitch) | :doubled(pitch) => (pitch, pitch)
    :pair(low, high) => (low, high)
  }

  match tune {
    :high if top >= split => top
    :low if bottom < split => bottom
    :doubled if chord is :doubled(_) => top
    else => none
  }
}

// The tune's note or rest on each of the steady generator's steps.
pub fn extract(pattern: Pattern, lead: Lead, tune: Tune) -> List<Pitch?> {
  claim result.size == pattern.size

  // A tune never has a note that neither generator is playing on that step.
  claim every step, note in result {
    note is none or note == pattern[step] or note == pattern[(step + lead) % pattern.size]
  }

  middle = split(pattern)
  combined(pattern, lead).map(chord => pick(tune, chord, middle))
}

// Silence would keep the rule above, so this says which notes each tune has to have.
pub proof fn tunes_have_just_their_notes(pattern: Pattern, lead: Lead, step: Size, pitch: Pitch) {
  require step < pattern.size

  spec steady = pattern[step]
  spec drifting = pattern[(step + lead) % pattern.size]
  spec is_sounding = steady == pitch or drifting == pitch
  spec is_top = pitch >= (steady else pitch) and pitch >= (drifting else pitch)
  spec is_bottom = pitch <= (steady else pitch) and pitch <= (drifting else pitch)
  spec is_high = pitch >= split(pattern)

  claim (extract(pattern, lead, :high)[step] == pitch) == (is_sounding and is_top and is_high)
  claim (extract(pattern, lead, :low)[step] == pitch) == (is_sounding and is_bottom and not is_high)
  claim (extract(pattern, lead, :doubled)[step] == pitch) == (steady == pitch and drifting == pitch)
}

// A line in the wrong place could empty a tune. So, without naming the line, this says that a
// pattern with two pitches has both a high and a low tune at every alignment.
pub proof fn the_outer_notes_are_never_lost(
  pattern: Pattern,
  lead: Lead,
  lowest: Pitch,
  highest: Pitch,
) {
  require spans(pattern, lowest, highest) and lowest < highest

  claim every step, note in pattern {
    if note == highest { extract(pattern, lead, :high)[step] == note }
  }

  claim every step, note in pattern {
    if note == lowest { extract(pattern, lead, :low)[step] == note }
  }
}
