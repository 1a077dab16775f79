// What the generators play over a whole run of steps, through any number of locks and slips.
part of score

import ../pattern { Lead, Pattern }
import ../phase { Drift, Loops, can_follow, keeps_what_it_gains }

// The steady generator plays the pattern round and round, and never skips or repeats a note.
pub proof fn the_steady_one_plays_the_pattern(piece: Piece, run: [Phase]) {
  require is_run(piece, run)

  claim melody(piece, run, :steady) == recited(piece.pattern, run[0].step, run.size)
  claim run[run.size - 1].step == counted_on(run[0].step, run.size - 1, piece.pattern.size)

  if run.size > 1 { the_steady_one_plays_the_pattern(piece, run[..run.size - 1]) }
}

// So does the drifting one, however far its slips go.
pub proof fn the_drifting_one_plays_the_pattern(piece: Piece, run: [Phase]) {
  require is_run(piece, run)

  spec from = first_reached(run[0])
  spec steps = run.size + run.count(reaches_two)
  spec last = run[run.size - 1]
  claim melody(piece, run, :drifting) == recited(piece.pattern, from, steps)
  claim last_reached(last) == counted_on(from, steps - 1, piece.pattern.size)

  it_plays_what_it_reaches(piece, last)
  if run.size > 1 {
    the_drifting_one_plays_the_pattern(piece, run[..run.size - 1])
    it_goes_on_from_where_it_was(run[run.size - 2], last)
  }
}

proof fn it_plays_what_it_reaches(piece: Piece, phase: Phase) {
  require is_played(piece, phase)
  claim pitches(piece, phase, :drifting)
    == note_on(piece.pattern, first_reached(phase))
      + if reaches_two(phase) { note_on(piece.pattern, last_reached(phase)) } else { [] }
}

proof fn it_goes_on_from_where_it_was(before: Phase, after: Phase) {
  require can_follow(before, after)
  claim first_reached(after) == (last_reached(before) + 1) % before.size

  prove every loops: Loops?, drift: Drift, goal: Lead {
    if before.can_head_for(goal) and after == before.next(loops, drift, goal) {
      first_reached(after) == (last_reached(before) + 1) % before.size
    }
  } by {
    if before.can_head_for(goal) { keeps_what_it_gains(before, loops, drift, goal) }
  }
}

// A run may begin anywhere, and Linger, Hold, Drift and Skip may differ on every step of it.
spec fn is_run(piece: Piece, run: [Phase]) -> Bool {
  run.size > 0
    and every phase in run { is_played(piece, phase) }
    and every i in 1..run.size { can_follow(run[i - 1], run[i]) }
}

spec fn is_played(piece: Piece, phase: Phase) -> Bool {
  phase.size == piece.pattern.size and strikes(piece, phase) returns _
}

spec fn reaches_two(phase: Phase) -> Bool { phase.gained(1) > phase.gained(0) }

// The first and last steps of the pattern that the drifting generator reaches during a phase.
spec fn first_reached(phase: Phase) -> Int {
  (phase.step + phase.lead + phase.gained(0)) % phase.size
}

spec fn last_reached(phase: Phase) -> Int {
  if reaches_two(phase) { (first_reached(phase) + 1) % phase.size } else { first_reached(phase) }
}

// The pitches that one instrument strikes, in order.
spec fn melody(piece: Piece, run: [Phase], voice: Voice) -> [Pitch] {
  require every phase in run { is_played(piece, phase) }

  last = run.last() else return []
  melody(piece, run[..run.size - 1], voice) + pitches(piece, last, voice)
}

spec fn pitches(piece: Piece, phase: Phase, voice: Voice) -> [Pitch] {
  opaque

  require is_played(piece, phase)

  part_of(strikes(piece, phase), voice).map(strike => strike.pitch)
}

// The notes on `count` steps of the pattern, read round and round from step `from`.
spec fn recited(pattern: Pattern, from: Int, count: Int) -> [Pitch] {
  require 0 <= from < pattern.size

  if count <= 0 { return [] }
  recited(pattern, from, count - 1) + note_on(pattern, counted_on(from, count - 1, pattern.size))
}

spec fn note_on(pattern: Pattern, step: Int) -> [Pitch] {
  if pattern[step] is some(pitch) { [pitch] } else { [] }
}

// The step that's `count` steps round the loop from `from`.
spec fn counted_on(from: Int, count: Int, size: Int) -> Int {
  require 0 <= from < size
  claim 0 <= result < size

  if count <= 0 { from } else { (counted_on(from, count - 1, size) + 1) % size }
}
