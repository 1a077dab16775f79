// Why a performance has just as many steps as the page says.
part of performance

// Whether the piece could have got to this step by itself.
spec fn is_on_course(piece: Piece, phase: Phase) -> Bool {
  phase.size == piece.pattern.size
    and not piece.stops[phase.lead].is_skipped
    and (phase.lap == :first or piece.is_closing(phase))
    and match phase.stage {
      :locked(done) => done < piece.loops_at(phase.lead)
      :slipping(_, length, goal) => {
        length == piece.settings.drift.slip_steps(phase.size)
          and goal == piece.goal_from(phase.lead)
      }
    }
}

// How many steps come before this one.
spec fn position(piece: Piece, phase: Phase) -> Int {
  require phase.size == piece.pattern.size

  piece.steps_before(if phase.lap == :first { phase.lead } else { phase.size })
    + match phase.stage {
      :locked(done) => done * phase.size + phase.step
      :slipping(done, _, _) => piece.loops_at(phase.lead) * phase.size + done
    }
}

proof fn each_step_moves_on_by_one(piece: Piece, phase: Phase) {
  require is_on_course(piece, phase)

  spec after = piece.step_after(phase, false)
  claim if is_last(piece, phase) {
    position(piece, phase) + 1 == piece.total_steps()
  } else {
    after is some(next)
      and is_on_course(piece, next)
      and position(piece, next) == position(piece, phase) + 1
  }

  spec goal = piece.goal_from(phase.lead)
  skipped_alignments_take_no_time(piece, phase.lead + 1, if goal == 0 { phase.size } else { goal })
}

proof fn skipped_alignments_take_no_time(piece: Piece, from: Int, to: Int) {
  require 0 <= from <= to <= piece.pattern.size
  require every lead in from..to { piece.stops[lead].is_skipped }
  claim piece.steps_before(to) == piece.steps_before(from)

  if from < to { skipped_alignments_take_no_time(piece, from, to - 1) }
}
