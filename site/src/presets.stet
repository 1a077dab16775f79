// Pieces to start from.
import ./pattern { Lead, read_pattern }
import ./piece { Piece, Settings }
import ./tunes { Tune }

pub table Preset | title: Str {
  night_shift    | "Night shift"
  millrace       | "Millrace"
  seven_pylons   | "Seven pylons"
  long_wire      | "Long wire"
}

pub fn Preset.piece(self) -> Piece {
  match self {
    :night_shift => compose("1461.8416.74", Settings { linger_loops: 4 }, [
      (1, :low), (2, :high), (5, :doubled), (6, :high), (9, :low),
    ])
    :millrace => compose("1536.538", Settings { scale: :daylight, tempo: 380 }, [
      (2, :high), (4, :doubled), (5, :low),
    ])
    :seven_pylons => compose("13.5174", Settings { scale: :rain, tempo: 220, drift: :brisk }, [
      (2, :high), (3, :low), (4, :high),
    ])
    :long_wire => compose(
      "136.71.63.87.1.6",
      Settings { scale: :copper, tempo: 340, linger_loops: 4 },
      [(2, :low), (5, :high), (8, :doubled), (12, :high)],
    )
  }
}

// The piece lingers on each alignment that has a tune.
fn compose(notes: Str, settings: Settings, features: [(Lead, Tune)]) -> Piece {
  var piece =
    Piece(read_pattern(notes) else panic("a preset's pattern is misspelled"), settings: settings)
  for (lead, tune) in features {
    piece.toggle_linger(lead)
    piece.toggle_tune(lead, tune)
  }

  piece
}

test "every tune that a preset features has notes to play" (preset: Preset) {
  piece = preset.piece()
  for lead, stop in piece.stops {
    tune = stop.tune else continue
    expect tunes.extract(piece.pattern, lead, tune).count(note => note is not none) >= 3
  }
}
