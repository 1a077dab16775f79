// What's left of the score when a generator is muted. Muting only takes notes away, after the score
// has placed them, so the machines keep their places and a MIDI file knows nothing of it.
import ./pattern { Lead, Pitch }
import ./phase { Phase }
import ./piece { Piece }
import ./score { Strike, Voice, part_of }

pub type Machine = Voice where it != :bell

pub const machines: List<Machine> = [:steady, :drifting]

pub data Muted { steady: Bool = false, drifting: Bool = false }

pub fn Muted.has(self, machine: Machine) -> Bool {
  if machine == :steady { @steady } else { @drifting }
}

pub fn Muted.toggle(edit self, machine: Machine) {
  claim @steady == (old @steady != (machine == :steady))
  claim @drifting == (old @drifting != (machine == :drifting))

  if machine == :steady { @steady = not @steady } else { @drifting = not @drifting }
}

// The strikes of one step that are heard.
pub fn audible(piece: Piece, phase: Phase, muted: Muted) -> List<Strike> {
  require phase.size == piece.pattern.size

  // A generator plays nothing while it's muted, and otherwise all that it would have, on time.
  spec all = score.strikes(piece, phase)
  claim part_of(result, :steady) == if muted.steady { [] } else { part_of(all, :steady) }
  claim part_of(result, :drifting) == if muted.drifting { [] } else { part_of(all, :drifting) }

  // The bell plays those of its notes that a generator is heard to strike with it, and no others.
  claim every strike: Strike {
    if strike.voice == :bell {
      result.has(strike)
        == (all.has(strike)
          and (result.has(Strike { ..strike, voice: :steady })
            or result.has(Strike { ..strike, voice: :drifting })))
    }
  }

  claim part_of(result, :bell).size <= 1
  claim if not muted.steady and not muted.drifting { result == all }

  score.strikes(piece, phase).filter(strike => match strike.voice {
    :bell => bell_tune(piece, phase.lead, muted)[phase.step] is not none
    else => not muted.has(strike.voice)
  })
}

// An alignment's chosen tune, with a rest for each note that only a muted generator has.
pub fn bell_tune(piece: Piece, lead: Lead, muted: Muted) -> List<Pitch?> {
  (pattern, tune) = (piece.pattern, piece.featured(lead))
  List.filled_by(pattern.size, step => {
    is_sounding = (not muted.steady and pattern[step] == tune[step])
      or (not muted.drifting and pattern[(step + lead) % pattern.size] == tune[step])
    if is_sounding { tune[step] } else { none }
  })
}
