import ./pattern { written }
import ./tunes { Tune, extract }

fn grouped(text: Str) -> Text {
  groups(written(text)).map(group => group.leads.map(lead => "{lead}").join(" ")).join(" | ")
}

test "being ahead sounds like being as far behind" {
  expect grouped("123456") == "0 | 1 5 | 2 4 | 3"
  expect grouped("12.45") == "0 | 1 4 | 2 3"
  expect echo_delay(written("123456"), 2, 4) == 2
}

test "a pattern that repeats itself has fewer groups" {
  expect grouped("135135") == "0 3 | 1 2 4 5"
  expect grouped(each("4444", "....")) == "0 1 2 3"
}

test "the same chords in another order aren't the same pattern" {
  expect grouped("1.....") == "0 | 1 5 | 2 4 | 3"
}

test "every alignment is listed once, under its own group" (pattern: Pattern) {
  all = groups(pattern)
  expect all.flat_map(group => group.leads).sorted() == List.filled_by(pattern.size, lead => lead)
  for group in all {
    expect group.leads.all(lead => group_of(pattern, lead) == group.first)
    expect all.count(other => other.first == group.first) == 1
  }
}

test "alignments in a group hide the same tunes, started later" (pattern: Pattern, tune: Tune) {
  for group in groups(pattern) {
    original = extract(pattern, group.first, tune)
    for lead in group.leads {
      delay = echo_delay(pattern, group.first, lead) else panic("they don't sound alike")
      echo = extract(pattern, lead, tune)
      expect echo[delay..] + echo[..delay] == original
    }
  }
}
