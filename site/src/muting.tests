import ./pattern { written }
import ./tunes { Tune }

fn piece_with(notes: Str, tune: Tune) -> Piece {
  var piece = Piece(written(notes))
  piece.toggle_tune(1, tune)
  piece
}

test "the bell keeps just the notes of its tune that are still sounding" {
  piece = piece_with("1425", :high)
  expect bell_tune(piece, 1, Muted {}) == written("4455")
  expect bell_tune(piece, 1, Muted { steady: true }) == written("4.5.")
  expect bell_tune(piece, 1, Muted { drifting: true }) == written(".4.5")
  expect bell_tune(piece, 1, Muted { steady: true, drifting: true }) == written("....")
}

test "a doubled note rings while either generator is heard" {
  piece = piece_with("44..", :doubled)
  expect bell_tune(piece, 1, Muted { steady: true }) == written("4...")
  expect bell_tune(piece, 1, Muted { drifting: true }) == written("4...")
  expect bell_tune(piece, 1, Muted { steady: true, drifting: true }) == written("....")
}

test "a muted generator strikes nothing, and takes with it a bell that only it had" {
  (piece, phase) = (piece_with("1425", :high), Phase.locked_at(4, 1))
  expect audible(piece, phase, Muted {}) == score.strikes(piece, phase)
  expect audible(piece, phase, Muted { drifting: true }) == [Strike { voice: :steady, pitch: 0 }]
  expect audible(piece, phase, Muted { steady: true })
    == [Strike { voice: :bell, pitch: 3 }, Strike { voice: :drifting, pitch: 3 }]
  expect audible(piece, phase, Muted { steady: true, drifting: true }) == []
}
