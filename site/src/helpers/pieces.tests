// Makes pieces for tests.
import ../notation
import ../pattern { Pattern }
import ../piece { Piece, Settings, Stop }

pub fn piece_of(line: Str) -> Piece { notation.read(line) else panic("that isn't a piece") }

// Makes any piece out of drawn values. It leaves out stops that the pattern has no room for.
pub fn piece_from(pattern: Pattern, stops: [Stop], settings: Settings) -> Piece {
  var piece = Piece(pattern, settings: settings)
  for lead, stop in stops[..min(stops.size, pattern.size)] {
    if stop.lingers { piece.toggle_linger(lead) }
    if stop.tune is some(tune) { piece.toggle_tune(lead, tune) }
    if stop.is_skipped and lead > 0 { piece.toggle_skip(lead) }
    piece.set_own_loops(lead, stop.own_loops)
  }

  piece
}
