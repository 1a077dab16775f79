import ./helpers/midi_reader { ReadNote, Song, read_song }
import ./helpers/pieces { piece_from, piece_of }
import ./helpers/plain_player { PlainPlayer }
import ./pattern { Pattern }
import ./piece { Settings, Stop }

test variable_length {
  0         => [0x00]
  127       => [0x7F]
  128       => [0x81, 0x00]
  16_383    => [0xFF, 0x7F]
  2_097_152 => [0x81, 0x80, 0x80, 0x00]
}

fn expect_as_played(piece: Piece) {
  song = read_song(file_of(piece))
  expect song.tracks.map(track => track.name) == ["", "Steady", "Drifting", "Bell"]
  expect song.meter == "{piece.pattern.size}/16"
  expect song.tracks.all(track => track.end * 4 == piece.total_steps() * song.pulses_per_quarter)

  // The plain player's first note is at 0.05 s. If the piece ends, it's given time to overrun.
  seconds = F64(piece.total_steps()) * 60.0 / F64(piece.settings.tempo)
  var model = PlainPlayer(piece, 0.0)
  model.play()
  model.wait_until(seconds + if piece.settings.ending == :go_round { -0.01 } else { 10.0 })
  expect model.hum_speeds.size == piece.total_steps()

  var pulses = Map<Text, Int>()
  for channel, voice in Voice.all {
    (notes, due) = (song.tracks[channel + 1].notes, model.sounds.filter(it => it.voice == voice))
    expect notes.size == due.size
    for i, note in notes {
      expect note.channel == channel
      expect (440.0 * 2.0.pow(F64(note.key - 69) / 12.0) - due[i].hertz).abs() < 0.001
      expect (song.seconds(note.start) - (due[i].start - 0.05)).abs() < 0.002

      // Notes that are struck together start exactly together.
      expect pulses.get_or_insert(due[i].start.to_fixed(5), note.start) == note.start
    }
  }
}

test "the file has just the notes that the plain player plays, each within 2 ms" (
  pattern: Pattern,
  stops: List<Stop>,
  settings: Settings,
) {
  set_time_limit(120s)
  expect_as_played(piece_from(pattern, stops, settings))
}

// At 123 steps a minute, a quarter note is far from a whole number of microseconds.
test "so does the longest piece, the fastest slip and an empty grid" {
  set_time_limit(120s)
  expect_as_played(
    piece_of(
      each(
        "end_1827364554637281_DHLHLHLHLHLHLHLH_copper_glacial_123_16",
        "end_1827364554637281_Dn-n-n-n-n-n-n-n-n-n-n-n-n-n-n-_rain_brisk_480_3",
        "end_................_DHLHLHLHLHLHLHLH_dusk_glacial_120_16",
      )
    )
  )
}

// Each note's start and end, in steps.
fn spans(song: Song, notes: [ReadNote]) -> List<Text> {
  step = F64(song.pulses_per_quarter) / 4.0
  notes.map(
    note => "{(F64(note.start) / step).to_fixed(2)} to {(F64(note.end) / step).to_fixed(2)}"
  )
}

test "a note lasts until its instrument's next step, even if that's a rest" {
  song = read_song(file_of(piece_of("14.5_dn-n-n-_dusk_brisk_120_3")))
  for track in song.tracks[1..] {
    expect spans(song, track.notes[..3]) == ["0.00 to 1.00", "1.00 to 2.00", "3.00 to 4.00"]
  }

  // In the slip, the drifting generator takes 28 steps to the steady one's 24.
  (steady, drifting) = (song.tracks[1].notes, song.tracks[2].notes)
  expect spans(song, steady[6..9]) == ["8.00 to 9.00", "9.00 to 10.00", "11.00 to 12.00"]
  expect spans(song, drifting[6..9]) == ["8.00 to 8.86", "8.86 to 9.71", "10.57 to 11.43"]
  expect spans(song, drifting[26..]) == ["31.14 to 32.00"]
}

test "with no rests, each of a generator's notes ends just as its next begins" {
  song = read_song(file_of(piece_of("end_1425837_nn-Hn-n-nn-_dusk_gentle_310_3")))
  for track in song.tracks[1..3] {
    expect track.notes.map(note => note.end)
      == track.notes[1..].map(note => note.start) + [track.end]
  }
}

test "the bell's velocity follows its swell" {
  song = read_song(file_of(piece_of("1425_nHnn_dusk_brisk_120_3")))
  expect song.tracks[3].notes.map(note => note.velocity)
    == [30, 48, 65, 83, 100, 100, 100, 100, 100, 83, 65, 48]
  expect song.tracks[1..3].all(track => track.notes.all(note => note.velocity == 100))
}
