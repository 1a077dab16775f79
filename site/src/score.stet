// What each instrument plays during one step. Every note of a piece comes from here. The only other
// note that the page sounds is `player.audition`'s preview.
import ./pattern { Pitch }
import ./phase { Hit, Phase }
import ./piece { Piece }
import ./tunes

part proofs/score

pub type Voice = steady | drifting | bell

// A note that starts `tick` of the phase's ticks after the beat.
pub data Strike { voice: Voice, pitch: Pitch, tick: Int = 0 }

pub fn strikes(piece: Piece, phase: Phase) -> List<Strike> {
  require phase.size == piece.pattern.size

  // The bell only ever strikes a note that a generator strikes at the same instant.
  claim every strike in result {
    if strike.voice == :bell {
      result.has(Strike { ..strike, voice: :steady })
        or result.has(Strike { ..strike, voice: :drifting })
    }
  }

  // At a lock, each instrument plays its own note on the beat, and nothing else is played.
  claim if phase.is_locked() {
    every strike: Strike {
      result.has(strike)
        == (strike.tick == 0 and due_at_lock(piece, phase, strike.voice) == strike.pitch)
    }
  }

  // The bell rests during a slip.
  claim phase.is_locked() or part_of(result, :bell).is_empty()

  // At a lock or in a slip, each generator plays the notes that it reaches, once each, in order and
  // on time. The bell never strikes twice either.
  claim part_of(result, :steady) == sounded(piece, :steady, Hit { step: phase.step, tick: 0 })
  claim part_of(result, :drifting)
    == phase.drifting_hits().flat_map(hit => sounded(piece, :drifting, hit))
  claim part_of(result, :bell).size <= 1

  var found = List<Strike>()
  if piece.pattern[phase.step] is some(pitch) { found.push(Strike { voice: :steady, pitch }) }
  if bell_note(piece, phase) is some(pitch) { found.push(Strike { voice: :bell, pitch }) }
  for hit in phase.drifting_hits() {
    pitch = piece.pattern[hit.step] else continue
    found.push(Strike { voice: :drifting, pitch, tick: hit.tick })
  }

  found
}

pub spec fn part_of(all: [Strike], voice: Voice) -> [Strike] {
  all.filter(strike => strike.voice == voice)
}

// What a generator plays on reaching a step, which is nothing if that's a rest.
spec fn sounded(piece: Piece, voice: Voice, hit: Hit) -> [Strike] {
  if piece.pattern[hit.step] is some(pitch) {
    [Strike { voice, pitch, tick: hit.tick }]
  } else {
    []
  }
}

spec fn due_at_lock(piece: Piece, phase: Phase, voice: Voice) -> Pitch? {
  match voice {
    :steady => piece.pattern[phase.step]
    :drifting => piece.pattern[(phase.step + phase.lead) % phase.size]
    :bell if piece.stops[phase.lead].tune is some(tune) => {
      tunes.extract(piece.pattern, phase.lead, tune)[phase.step]
    }
    :bell => none
  }
}

// The bell rests during a slip, when no alignment's tune is really there.
fn bell_note(piece: Piece, phase: Phase) -> Pitch? {
  proved require phase.size == piece.pattern.size
  claim result == if phase.is_locked() { due_at_lock(piece, phase, :bell) } else { none }
  claim result is none
    or result == due_at_lock(piece, phase, :steady)
    or result == due_at_lock(piece, phase, :drifting)

  if phase.is_locked() { piece.featured(phase.lead)[phase.step] } else { none }
}

const softest_bell = 0.3

// How loud the bell is, up to 1. It rises out of the generators during a lock's first loop, and
// sinks back during its last, unless the lock is being held.
pub fn swell(piece: Piece, phase: Phase, is_held: Bool) -> F64 {
  :locked(loops_done) = phase.stage else return 0.0
  is_last_loop = not is_held and loops_done + 1 >= piece.loops_at(phase.lead)
  through = F64(phase.step) / F64(phase.size)
  height = if loops_done == 0 { through } else if is_last_loop { 1.0 - through } else { 1.0 }
  softest_bell + (1.0 - softest_bell) * height
}
