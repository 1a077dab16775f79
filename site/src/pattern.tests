pub fn written(text: Str) -> Pattern { read_pattern(text) else panic("that isn't a pattern") }

test "in unison every note is doubled" {
  expect combined(written("13.8"), 0) == [:doubled(0), :doubled(2), :silence, :doubled(7)]
}

test "the drifting generator is ahead, and not behind" {
  expect combined(written("13.8"), 1) == [:pair(0, 2), :single(2), :single(7), :pair(0, 7)]
}

test "a pattern reads back as it was written" (pattern: Pattern) {
  expect read_pattern(write_steps(pattern)) == pattern
}

test "text that's too short, too long or off the scale isn't a pattern" {
  expect read_pattern(each("", "123", "1230", "1239", "12 4", "12é4", "12345678123456781")) is none
}
