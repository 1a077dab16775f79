// A whole piece as one short line that's safe in an address, such as
// "1461.8_nLhnnn_dusk_gentle_300_4". The second part has a letter for each alignment's tune, which
// is a capital if the piece lingers there. Links and saved pieces use it, so it has to stay
// readable.
import ./pattern { read_pattern, write_steps }
import ./phase { Drift }
import ./piece { LingerLoops, Piece, Settings, Stop, Tempo }
import ./scales { Scale }
import ./tunes { Tune }

table letter_of(tune: Tune?) -> Str {
  none           => "n"
  some(:high)    => "h"
  some(:low)     => "l"
  some(:doubled) => "d"
}

fn write_stop(stop: Stop) -> Text {
  if stop.lingers { letter_of(stop.tune).upper_ascii() } else { letter_of(stop.tune) }
}

pub fn write(piece: Piece) -> Text {
  Settings { scale, drift, tempo, linger_loops } = piece.settings
  stops = piece.stops.map(write_stop).join("")
  "{write_steps(piece.pattern)}_{stops}_{scale.name}_{drift.name}_{tempo}_{linger_loops}"
}

pub fn read(text: Str) -> Piece? {
  [notes, stops, scale, drift, tempo, linger_loops] = text.split('_').list() else return none
  settings = Settings {
    scale: try Scale.from_name(scale),
    drift: try Drift.from_name(drift),
    tempo: try Tempo.of(try tempo.to_int()),
    linger_loops: try LingerLoops.of(try linger_loops.to_int()),
  }

  var piece = Piece(try read_pattern(notes), settings: settings)
  if stops.size != piece.pattern.size { return none }
  for lead, byte in stops.bytes {
    if byte is 'A'..='Z' { piece.toggle_linger(lead) }
    letter = "{Char(byte)}".lower_ascii()
    if letter == letter_of(none) { continue }
    piece.toggle_tune(lead, try Tune.all.first_where(tune => letter_of(tune) == letter))
  }

  piece
}
