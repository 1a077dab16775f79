import ./pattern { Pattern, written }
import ./tunes { Tune }

fn sample() -> Piece {
  var piece = Piece(written("18.5"))
  piece.toggle_tune(1, :high)
  piece
}

fn steps_into(piece: Piece, steps: Int) -> Phase {
  var phase = Phase.locked_at(piece.pattern.size, 1)
  for _ in 0..steps { phase = phase.next(piece.loops_at(phase.lead), :brisk, 2) }
  phase
}

test "the bell joins whichever generator has the tune's note" {
  expect strikes(sample(), steps_into(sample(), 0)) == [
    Strike { voice: :steady, pitch: 0 },
    Strike { voice: :bell, pitch: 7 },
    Strike { voice: :drifting, pitch: 7 },
  ]
  expect strikes(sample(), steps_into(sample(), 1))
    == [Strike { voice: :steady, pitch: 7 }, Strike { voice: :bell, pitch: 7 }]
}

test "the bell rests once the slip begins" {
  expect strikes(sample(), steps_into(sample(), 9))
    == [Strike { voice: :steady, pitch: 7 }, Strike { voice: :drifting, pitch: 4, tick: 23 }]
}

test "over one loop the bell plays the whole of its tune" (pattern: Pattern, tune: Tune) {
  var piece = Piece(pattern)
  piece.toggle_tune(1, tune)
  rung = List.filled_by(pattern.size, step => {
    strikes(piece, steps_into(piece, step)).first_where(strike => strike.voice == :bell)?.pitch
  })

  expect rung == tunes.extract(pattern, 1, tune)
}

test "the bell swells and fades, but doesn't fade while the lock is held" {
  levels = [0, 2, 4, 6].map(step => swell(sample(), steps_into(sample(), step), false).to_fixed(2))
  expect levels == ["0.30", "0.65", "1.00", "0.65"]
  expect swell(sample(), steps_into(sample(), 6), true) == 1.0
}
