// A piece as a standard MIDI file. A step is a sixteenth note, and a loop is a bar.
import ./performance
import ./phase { Phase }
import ./piece { Piece, Tempo }
import ./score { Voice }

part proofs/midi

// The file's time is counted in pulses. At the slowest tempo, one is about a millisecond.
const pulses_per_step = 480
const steps_per_quarter = 4

const full_velocity = 100.0

// `start` and `end` are in pulses.
data MidiNote { voice: Voice, key: Int, velocity: Int, start: Int, end: Int }

table track_name(voice: Voice) -> Str {
  :steady   => "Steady"
  :drifting => "Drifting"
  :bell     => "Bell"
}

pub fn file_of(piece: Piece) -> List<u8> {
  steps = performance.steps_of(piece)
  var notes = List<MidiNote>()
  for number, phase in steps { notes.append(notes_at(piece, phase, number)) }

  // Format 1 has tracks that play together, and keeps the tempo in the first.
  var header = List<u8>()
  for field in [1, 1 + Voice.all.size, steps_per_quarter * pulses_per_step] {
    header.put_be16(u16(field))
  }

  end = steps.size * pulses_per_step
  var file = chunk("MThd", header) + tempo_track(piece).finish(end)
  for voice in Voice.all {
    file.append(voice_track(voice, notes.filter(note => note.voice == voice)).finish(end))
  }

  file
}

// The notes that start during the performance's step `number`, which is `phase`.
fn notes_at(piece: Piece, phase: Phase, number: Size) -> List<MidiNote> {
  // Each strike in the score becomes one note, for the same instrument and at the same pitch.
  spec due = score.strikes(piece, phase)
  claim result.size == due.size
  claim every i, note in result {
    note.voice == due[i].voice and note.key == piece.settings.scale.key_of(due[i].pitch)
  }

  // Its start depends on its tick alone, so notes that are struck together start together.
  claim every i, note in result {
    note.start == pulse_at(number, due[i].tick, phase.ticks_per_step())
  }

  ticks = phase.ticks_per_step()
  score.strikes(piece, phase).map(strike => {
    length = if strike.voice == :drifting { phase.drifting_pace() } else { ticks }
    level = if strike.voice == :bell { score.swell(piece, phase, false) } else { 1.0 }
    MidiNote {
      voice: strike.voice,
      key: piece.settings.scale.key_of(strike.pitch),
      velocity: (full_velocity * level).round().to_int() else panic("the swell isn't a number"),
      start: pulse_at(number, strike.tick, ticks),
      end: pulse_at(number, strike.tick + length, ticks),
    }
  })
}

// The pulse that's nearest to a tick of step `number`. It's rounded afresh for each note, so no
// error builds up.
fn pulse_at(number: Size, tick: Int, ticks_per_step: Int) -> Int {
  number * pulses_per_step + divide_rounded(tick * pulses_per_step, ticks_per_step)
}

fn quarter_microseconds(tempo: Tempo) -> Int {
  divide_rounded(steps_per_quarter * 60_000_000, tempo)
}

fn divide_rounded(amount: Int, by: Int) -> Int { (2 * amount + by) / (2 * by) }

// The first byte of each kind of event. A note's has its channel added.
const note_off: u8 = 0x80
const note_on: u8 = 0x90
const meta: u8 = 0xFF

// The second byte of each kind of meta event.
const name_event: u8 = 0x03
const end_event: u8 = 0x2F
const tempo_event: u8 = 0x51
const meter_event: u8 = 0x58

fn tempo_track(piece: Piece) -> Track {
  var track = Track {}, tempo = List<u8>()
  tempo.put_be32(u32(quarter_microseconds(piece.settings.tempo)))
  track.add_meta(0, tempo_event, tempo[1..])

  // The bar's unit is 2^4, the click comes every 24 MIDI clocks, and a quarter has eight 32nds.
  track.add_meta(0, meter_event, [u8(piece.pattern.size), 4, 24, 8])
  track
}

// An instrument plays one note at a time, so its events are already in order.
fn voice_track(voice: Voice, notes: [MidiNote]) -> Track {
  channel = u8(Int(voice))
  var track = Track {}
  track.add_meta(0, name_event, track_name(voice).bytes)
  for note in notes {
    track.add(note.start, [note_on + channel, u8(note.key), u8(note.velocity)])
    track.add(note.end, [note_off + channel, u8(note.key), 0])
  }

  track
}

type Track { bytes: List<u8> = [], last_pulse: Int = 0 }

fn Track.add(edit self, pulse: Int, event: [u8]) {
  @bytes.append(variable_length(Size(pulse - @last_pulse)))
  @bytes.extend(event)
  @last_pulse = pulse
}

fn Track.add_meta(edit self, pulse: Int, kind: u8, body: [u8]) {
  @add(pulse, concat([[meta, kind], variable_length(body.size), body]))
}

fn Track.finish(take self, end: Int) -> List<u8> {
  @add_meta(end, end_event, [])
  chunk("MTrk", @bytes)
}

fn chunk(kind: Str, body: [u8]) -> List<u8> {
  var bytes = concat([kind])
  bytes.put_be32(u32(body.size))
  bytes.extend(body)
  bytes
}

// Seven bits to a byte, highest first, with the top bit set on all but the last.
fn variable_length(number: Size) -> List<u8> {
  var bytes: List<u8> = [u8(number % 128)], rest = number / 128
  while rest > 0 {
    bytes.insert(0, u8(128 + rest % 128))
    rest /= 128
  }

  bytes
}
