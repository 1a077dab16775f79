// A whole piece as one short line that's safe in an address, such as
// "1461.8_nL10hn-nn_dusk_gentle_300_4". The second part has a letter for each alignment's tune,
// which is a capital if the piece lingers there. After the letter come its own loops if it has any,
// and a dash if it's skipped. A piece that ends at unison has "end_" in front, where a link that's
// cut short can't lose it. Links and saved pieces use it, so it has to stay readable.
import ./pattern { read_pattern, write_steps }
import ./phase { Drift }
import ./piece { LingerLoops, Piece, Settings, Stop, Tempo }
import ./scales { Scale }
import ./tunes { Tune }

table letter_of(tune: Tune?) -> Str {
  none           => "n"
  some(:high)    => "h"
  some(:low)     => "l"
  some(:doubled) => "d"
}

fn write_stop(stop: Stop) -> Text {
  var text: Text = letter_of(stop.tune)
  if stop.lingers { text = text.upper_ascii() }
  if stop.own_loops is some(loops) { text.add("{loops}") }
  if stop.is_skipped { text.add("-") }
  text
}

const after_letter = ascii_set("0123456789-")

fn read_stops(text: Str) -> List<Stop>? {
  var stops = List<Stop>(), start = 0
  while start < text.size {
    end = text.bytes.skip(start + 1, after_letter)
    stops.push(try read_stop(try text.bytes[start..end].utf8()))
    start = end
  }

  stops
}

fn read_stop(text: Str) -> Stop? {
  letter = text[..1].lower_ascii()
  stop = Stop {
    lingers: text[0] is 'A'..='Z',
    own_loops: LingerLoops.of(text[1..].replace("-", "").to_int() else 0),
    tune: Tune.all.first_where(tune => letter_of(tune) == letter),
    is_skipped: text.ends_with("-"),
  }

  // Anything that wasn't understood would be written differently.
  if write_stop(stop) == text { stop } else { none }
}

const ending_mark = "end_"

pub fn write(piece: Piece) -> Text {
  Settings { scale, drift, tempo, linger_loops, ending } = piece.settings
  stops = piece.stops.map(write_stop).join("")
  mark = if ending == :end_at_unison { ending_mark } else { "" }
  "{mark}{write_steps(piece.pattern)}_{stops}_{scale.name}_{drift.name}_{tempo}_{linger_loops}"
}

pub fn read(text: Str) -> Piece? {
  rest = text.strip_prefix(ending_mark) else text
  [notes, choices, scale, drift, tempo, linger_loops] = rest.split('_').list() else return none
  settings = Settings {
    scale: try Scale.from_name(scale),
    drift: try Drift.from_name(drift),
    tempo: try Tempo.of(try tempo.to_int()),
    linger_loops: try LingerLoops.of(try linger_loops.to_int()),
    ending: if text.starts_with(ending_mark) { :end_at_unison } else { :go_round },
  }

  var piece = Piece(try read_pattern(notes), settings: settings)
  stops = try read_stops(choices)
  if stops.size != piece.pattern.size or stops[0].is_skipped { return none }
  for lead, stop in stops {
    if stop.lingers { piece.toggle_linger(lead) }
    if stop.tune is some(tune) { piece.toggle_tune(lead, tune) }
    piece.set_own_loops(lead, stop.own_loops)
    if stop.is_skipped { piece.toggle_skip(lead) }
  }

  piece
}
