// The whole piece as the page plays it when it's left alone.
import ./phase { Phase }
import ./piece { Piece }

part proofs/performance

// Every step from the opening, for one lap or through to the end.
pub fn steps_of(piece: Piece) -> List<Phase> {
  // It lasts as long as the page says.
  claim result.size == piece.total_steps()

  // Each step is the one that the player would book next.
  claim result.first() == Phase.locked_at(piece.pattern.size, 0)
  claim every i in 1..result.size { piece.step_after(result[i - 1], false) == result[i] }
  claim is_last(piece, result[result.size - 1])

  var phase = Phase.locked_at(piece.pattern.size, 0)
  var steps: List<Phase> = [phase]
  while piece.step_after(phase, false) is some(next) {
    invariant steps.last() == phase and is_on_course(piece, phase)
    invariant steps.size == position(piece, phase) + 1

    proof each_step_moves_on_by_one(piece, phase)
    if next.has_come_round() and not piece.is_closing(next) { break }
    steps.push(next)
    phase = next
  }

  proof each_step_moves_on_by_one(piece, phase)
  steps
}

spec fn is_last(piece: Piece, phase: Phase) -> Bool {
  spec next = piece.step_after(phase, false)
  match piece.settings.ending {
    :go_round => phase.lap == :first and next is some(lock) and lock.has_come_round()
    :end_at_unison => next is none
  }
}
