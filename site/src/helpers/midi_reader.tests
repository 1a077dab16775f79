// Reads a MIDI file back, by the standard and without midi.stet. It panics at anything odd.

// Times are in pulses.
pub data ReadNote { channel: Int, key: Int, velocity: Int, start: Int, end: Int }

pub data ReadTrack { name: Text = "", notes: List<ReadNote> = [], end: Int = 0 }

pub data Song {
  pulses_per_quarter: Int,
  quarter_microseconds: Int = 0,
  meter: Text = "",
  tracks: List<ReadTrack> = [],
}

pub fn Song.seconds(self, pulse: Int) -> F64 {
  F64(pulse) * F64(@quarter_microseconds) / F64(@pulses_per_quarter) / 1e6
}

type Cursor { bytes: List<u8>, at: Int = 0 }

fn Cursor.number(edit self, size: Int) -> Int {
  var number = 0
  for byte in @bytes[@at..@at + size] { number = number * 256 + Int(byte) }
  @at += size
  number
}

fn Cursor.text(edit self, size: Int) -> Text {
  @at += size
  @bytes[@at - size..@at].utf8_lossy()
}

fn Cursor.quantity(edit self) -> Int {
  var number = 0
  for _ in 0..4 {
    byte = @number(1)
    number = number * 128 + byte % 128
    if byte < 128 { return number }
  }

  panic("a number has more than four bytes")
}

pub fn read_song(bytes: [u8]) -> Song {
  var file = Cursor { bytes }
  expect file.text(4) == "MThd" and file.number(4) == 6 and file.number(2) == 1
  track_count = file.number(2)
  var song = Song { pulses_per_quarter: file.number(2) }
  for _ in 0..track_count {
    expect file.text(4) == "MTrk"
    size = file.number(4)
    end = file.at + size
    track = read_track(edit file, edit song)
    song.tracks.push(track)
    expect file.at == end
  }

  expect file.at == bytes.size
  song
}

fn read_track(edit file: Cursor, edit song: Song) -> ReadTrack {
  var track = ReadTrack {}, pulse = 0, sounding: ReadNote? = none
  loop {
    pulse += file.quantity()
    status = file.number(1)
    if status == 0xFF {
      (kind, size) = (file.number(1), file.quantity())
      expect pulse == 0 or kind == 0x2F
      match (kind, size) {
        (0x03, _) => track.name = file.text(size)
        (0x51, 3) => song.quarter_microseconds = file.number(3)
        (0x58, 4) => {
          song.meter = "{file.number(1)}/{1 << file.number(1)}"
          expect file.number(1) > 0 and file.number(1) == 8
        }
        (0x2F, 0) if sounding is none => return ReadTrack { ..track, end: pulse }
        else => panic("an odd meta event")
      }
    } else {
      (channel, key, velocity) = (status % 16, file.number(1), file.number(1))
      expect key < 128 and velocity < 128
      match (status / 16, sounding.take()) {
        (9, none) if velocity > 0 => sounding = ReadNote {
          channel,
          key,
          velocity,
          start: pulse,
          end: pulse,
        }
        (8, some(note)) if (note.channel, note.key) == (channel, key) =>
          track.notes.push(ReadNote { ..note, end: pulse })
        else => panic("notes overlap, or one ends that never began")
      }
    }
  }
}
