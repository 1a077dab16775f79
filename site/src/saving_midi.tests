// Presses Save MIDI, and reads back what's downloaded.
import test_tabs { BrowserTab, css, open_tab }
import ./helpers/fake_speakers { FakeSpeakers, listen }
import ./helpers/midi_reader { Song, read_song }
import ./helpers/readings { readout }
import ./score { Voice }
import ./speakers { Speakers }

with test_tabs, Speakers = FakeSpeakers {}

const small_piece = "/#end_1425_nHn-n-_dusk_brisk_120_3"

fn save(tab: BrowserTab) -> Song {
  tab.click("Save MIDI")
  file = tab.downloads().last() else panic("nothing was downloaded")
  expect file.name == "two-generators-drifting.mid"
  read_song(file.body)
}

// In these pieces a bar is one quarter note.
fn summary(song: Song) -> Text {
  bars = F64(song.tracks[0].end) / F64(song.pulses_per_quarter)
  counts = song.tracks[1..].map(track => "{track.notes.size} {track.name}").join(", ")
  "{bars} bars of {song.meter} at {60e6 / F64(song.quarter_microseconds)}: {counts}"
}

test "the file is the whole piece wherever the listener is, and saving disturbs nothing" {
  set_time_limit(120s)
  tab = open_tab(small_piece)
  tab.set_frame_rate(1)
  at_rest = save(tab)
  tab.click("Listen at 1 ahead")
  tab.click("Hold this lock")
  tab.type("Volume", "10")
  listen(8s, slice: 500ms)
  booked = Speakers.notes.map(note => (note.start, note.hertz))
  song = save(tab)
  expect song == at_rest and Speakers.notes.map(note => (note.start, note.hertz)) == booked
  expect readout(tab) == "Locked 1 step apart: Held until you let go" and tab.is_visible("Pause")

  expect summary(song) == "19 bars of 4/16 at 30: 76 Steady, 80 Drifting, 12 Bell"
  bell = song.tracks[3].notes[0]
  expect bell.key == 69 and bell.start == 8 * song.pulses_per_quarter
  expect song.tracks[1].notes[0].key == 62

  tab.type("Ending", "Go round")
  expect tab.texts(css(".lap")) == ["0:34"]
  expect summary(save(tab)) == "17 bars of 4/16 at 30: 68 Steady, 72 Drifting, 12 Bell"
}

test "with every alignment skipped, the bell's track is empty" {
  tab = open_tab(small_piece)
  tab.click("Skip at 1 ahead")
  expect summary(save(tab)) == "10 bars of 4/16 at 30: 40 Steady, 44 Drifting, 0 Bell"
}

test "the file has exactly the notes that the page plays when it's left alone" {
  set_time_limit(120s)
  tab = open_tab("/#end_18.5374_L4h-nHd-l-D_rain_brisk_470_3")
  song = save(tab)
  tab.click("Play")
  tab.hide()
  listen(30s, slice: 1s)
  tab.show()
  expect tab.is_visible("Play")

  // That's 16 loops in locks and 16 in slips, or 28.6 s.
  expect tab.texts(css(".lap")) == ["0:29"]
    and song.seconds(song.tracks[0].end).to_fixed(1) == "28.6"
  for channel, voice in Voice.all {
    (saved, played) =
      (song.tracks[channel + 1].notes, Speakers.notes.filter(it => it.voice == voice))
    expect saved.size == played.size and saved.size > 0
    for i, note in saved {
      expect (440.0 * 2.0.pow(F64(note.key - 69) / 12.0) - played[i].hertz).abs() < 0.001
      expect (song.seconds(note.start) + 0.05 - played[i].start).abs() < 0.002
      expect (F64(note.velocity) - 100.0 * played[i].level).abs() <= 0.5
    }
  }
}
