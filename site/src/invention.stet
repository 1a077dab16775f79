// Makes up a piece, for a listener who'd rather be surprised.
import random
import ./pattern { Lead, Pattern, Pitch }
import ./piece { Piece, Settings }
import ./tunes { Tune }

const sizes = [8, 9, 10, 12]
const features_wanted = 4

pub fn invent(seed: u32, settings: Settings) -> Piece {
  var dice = random.new(seed)

  // A few pitches in two registers split into clear lines, and often double each other.
  var lows: List<Pitch?> = [1, 2, 3], highs: List<Pitch?> = [4, 5, 6, 7]
  dice.shuffle(edit lows)
  dice.shuffle(edit highs)
  palette: List<Pitch?> = [0, highs[0], lows[0], none, highs[1], highs[2]]
  var steps = List.filled_by(sizes[dice.below(sizes.size)], step => palette[step % palette.size])
  dice.shuffle(edit steps)

  var piece = Piece(steps, settings: settings)
  var leads: List<Lead> = List.filled_by(piece.pattern.size - 1, i => i + 1)
  dice.shuffle(edit leads)
  for lead in leads[..features_wanted] {
    candidates = Tune.all.filter(tune => is_worth_hearing(piece.pattern, lead, tune))
    if candidates.is_empty() { continue }
    piece.toggle_linger(lead)
    piece.toggle_tune(lead, candidates[dice.below(candidates.size)])
  }

  piece
}

fn is_worth_hearing(pattern: Pattern, lead: Lead, tune: Tune) -> Bool {
  tunes.extract(pattern, lead, tune).count(note => note is not none) >= 3
}

test "an invented piece has tunes, and lingers on just those" (seed: u32) {
  stops = invent(seed, Settings {}).stops
  expect stops.any(stop => stop.lingers)
  expect stops.all(stop => stop.lingers == (stop.tune is not none))
}
