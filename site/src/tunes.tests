import ./pattern { write_steps, written }

fn tunes_of(text: Str, lead: Lead) -> List<Text> {
  Tune.all.map(tune => write_steps(extract(written(text), lead, tune)))
}

test "each tune takes notes from both generators" {
  // The steady one plays 1 7 1 . 3 6, and the drifting one 1 . 3 6 1 7.
  expect tunes_of("171.36", 2) == [".7.6.7", "1.1.1.", "1....."]
}

test "in unison the doubled tune is the pattern" (pattern: Pattern) {
  expect extract(pattern, 0, :doubled) == pattern
}

test "high and low divide the pattern's own range, and its very middle is high" {
  expect tunes_of("1234", 0) == ["..34", "12..", "1234"]
  expect tunes_of("678.", 0) == [".78.", "6...", "678."]
}

test "a pattern on one pitch has no low tune" {
  expect tunes_of("33.3", 1) == ["3333", "....", "3..3"]
}

test "a silent pattern has no tunes" { expect tunes_of("....", 1) == ["....", "....", "...."] }
