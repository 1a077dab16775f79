import ./pattern { write_steps, written }

test "a step holds one note, and a second press clears it" {
  var piece = Piece(written("12.4"))
  piece.toggle_note(0, 5)
  piece.toggle_note(1, 1)
  piece.toggle_note(2, 7)
  expect write_steps(piece.pattern) == "6.84"
}

test "a pattern grows by rests to 16 steps, and shrinks to 4" {
  var piece = Piece(written("12345"))
  for _ in 0..20 { piece.add_step() }
  expect write_steps(piece.pattern) == "12345..........."
  for _ in 0..20 { piece.remove_step() }
  expect write_steps(piece.pattern) == "1234"
}

test "an alignment has at most one tune" {
  var piece = Piece(written("1234"))
  piece.toggle_tune(2, :high)
  piece.toggle_tune(2, :low)
  expect piece.stops == [Stop {}, Stop {}, Stop { tune: :low }, Stop {}]
  piece.toggle_tune(2, :low)
  expect piece.stops[2].tune is none
}

test "a lap counts every lock and every slip" {
  var piece = Piece(written("12345"))
  expect piece.total_steps() == 5 * (10 + 50)
  piece.toggle_linger(3)
  expect piece.total_steps() == 4 * 10 + 6 * 5 + 5 * 50
}

test "a slip heads for the next alignment that isn't skipped, and a lap leaves out the others" {
  var piece = Piece(written("12345"))
  piece.toggle_linger(1)
  for lead in [1, 2, 4] { piece.toggle_skip(lead) }
  expect List.filled_by(5, lead => piece.goal_from(lead)) == [3, 3, 3, 0, 0]
  expect piece.total_steps() == 2 * (10 + 50)
}

test "an added step's alignment isn't skipped, even if it was before it was removed" {
  var piece = Piece(written("12345"))
  piece.toggle_skip(4)
  piece.remove_step()
  piece.add_step()
  expect piece.goal_from(3) == 4
}

test "a closing lock has unison's loops, and counts in the time" {
  var piece = Piece(written("12345"), settings: Settings { ending: :end_at_unison })
  expect piece.total_steps() == 5 * (10 + 50) + 10
  piece.toggle_linger(0)
  piece.set_own_loops(0, 7)
  expect piece.total_steps() == 4 * 10 + 5 * 50 + 2 * 35
}
