// Presses Mute. The first note comes 0.05 s after Play, and the times here count from it.
import test_tabs { BrowserTab, css, open_tab }
import ./helpers/fake_speakers { FakeSpeakers, heard, listen, spread }
import ./helpers/midi_reader { read_song }
import ./helpers/opening { start_playing }
import ./helpers/readings { drawn, readout }
import ./score { Voice }
import ./speakers { Speakers }

with test_tabs, Speakers = FakeSpeakers {}

const plain_piece = "1425_nnnn_dusk_brisk_120_3"
const to_first_note = 50ms
const unison = "D4 A4 F4 C5"
const ahead = "A4 F4 C5 D4"

fn before_20_s(voice: Voice) -> List<Text> {
  heard(Speakers.notes.filter(note => note.start < 20.049), voice)
}

fn hums() -> List<Text> {
  Speakers.hums.map(hum => {
    "{hum.machine.name} {if hum.is_humming { "in" } else { "out" }} at {(hum.start - 0.05).to_fixed(2)}"
  })
}

// The machines that are shown as muted, by their buttons and their drawings alike.
fn muted(tab: BrowserTab) -> List<Text> {
  names: List<Text> = ["Steady", "Drifting"]
  pressed = names.filter(name => tab.attribute("Mute {name}", "aria-pressed") == "true")
  expect tab.texts(css(".hall .dimmed text")) == pressed
  pressed
}

test "with Drifting muted only Steady is heard, and the slip goes on as usual" {
  set_time_limit(120s)
  tab = start_playing(line: plain_piece, frame_rate: 4, muting: ["Drifting"])
  listen(to_first_note)
  listen(3900ms, slice: 100ms)
  expect readout(tab) == "Locked in unison: Loop 2 of 2" and muted(tab) == ["Drifting"]
  listen(400ms, slice: 100ms)
  expect tab.is_visible("Slipping toward 1 ahead")
  listen(11600ms, slice: 100ms)
  expect tab.is_visible("Slipping toward 1 ahead")
  listen(400ms, slice: 100ms)
  expect readout(tab) == "Locked 1 step apart: Loop 1 of 2"
  listen(4s, slice: 100ms)
  expect before_20_s(:steady) == spread(unison, 40, 0, 20)
  expect Speakers.notes.all(note => note.voice == :steady) and hums() == ["steady in at -0.05"]
}

test "with Steady muted only Drifting is heard" {
  set_time_limit(120s)
  tab = start_playing(line: plain_piece, frame_rate: 4, muting: ["Steady"])
  listen(to_first_note)
  listen(20s, slice: 100ms)
  expect muted(tab) == ["Steady"]
  expect before_20_s(:drifting)
    == spread(unison, 8, 0, 4) + spread(unison, 25, 4, 16) + spread(ahead, 8, 16, 20)
  expect Speakers.notes.all(note => note.voice == :drifting) and hums() == ["drifting in at -0.05"]
}

test "a generator that's muted through a slip comes back a step ahead" {
  set_time_limit(120s)
  tab = start_playing(line: plain_piece, frame_rate: 4)
  listen(to_first_note)
  listen(1200ms, slice: 100ms)
  tab.click("Mute Drifting")
  listen(15s, slice: 100ms)
  tab.click("Mute Drifting")
  listen(4s, slice: 100ms)
  expect before_20_s(:drifting) == spread(unison, 8, 0, 4)[..3] + spread(ahead, 8, 16, 20)[1..]
  expect before_20_s(:steady) == spread(unison, 40, 0, 20)
  expect hums()[2..] == ["drifting out at 1.50", "drifting in at 16.50"]

  together = Speakers.notes.filter(note => (note.start - 16.55).abs() < 0.1)
  expect together.size == 2 and together[0].start == together[1].start
}

test "a generator that's unmuted in mid-slip comes back off the beat, with the slip's hum" {
  set_time_limit(120s)
  tab = start_playing(line: plain_piece, frame_rate: 4, muting: ["Drifting"])
  listen(to_first_note)
  listen(9800ms, slice: 100ms)
  tab.click("Mute Drifting")
  listen(6500ms, slice: 100ms)
  expect readout(tab) == "Locked 1 step apart: Loop 1 of 2" and muted(tab) == []
  listen(4s, slice: 100ms)
  expect before_20_s(:drifting)[0] == "A4 at 10.240"
  expect before_20_s(:drifting) == spread(unison, 25, 4, 16)[13..] + spread(ahead, 8, 16, 20)
  expect hums() == ["steady in at -0.05", "drifting in at 10.00"]
  expect Speakers.hum_speeds.has((Speakers.hums[1].start, 25.0 / 24.0))
}

test "a mute waits for a step that's 50 ms away, even if Steady is muted" {
  (pressed, last, fade) = each(
    (1440ms, "F4 at 1.000", "drifting out at 1.50"),
    (1460ms, "C5 at 1.500", "drifting out at 2.00"),
  )
  tab = start_playing(line: plain_piece, frame_rate: 4, muting: ["Steady"])
  listen(to_first_note)
  listen(pressed, slice: 20ms)
  tab.click("Mute Drifting")
  listen(2s, slice: 100ms)
  expect before_20_s(:drifting).last() == last and hums()[1..] == [fade]
}

test "Pause stops the hums, even just before the step that would bring one back" {
  tab = start_playing(line: plain_piece, frame_rate: 4, muting: ["Drifting"])
  listen(to_first_note)
  listen(1200ms, slice: 100ms)
  tab.click("Mute Drifting")
  listen(280ms, slice: 20ms)
  tab.click("Pause")
  listen(2s, slice: 100ms)
  expect hums() == ["steady in at -0.05", "steady out at 1.48"]
}

test "with both muted, the rotors turn in silence until the piece ends" {
  set_time_limit(120s)
  line = "end_1425_nnn-n-_dusk_brisk_120_3"
  tab = start_playing(line: line, frame_rate: 4, muting: ["Steady", "Drifting"])
  listen(to_first_note)
  for _ in 0..2 {
    rotors = [".steady .rotor", ".drifting .rotor"]
    angles = rotors.map(rotor => tab.attribute(css(rotor), "transform"))
    listen(17900ms, slice: 100ms)
    for i, rotor in rotors { expect tab.attribute(css(rotor), "transform") != angles[i] }
  }

  expect tab.texts(css(".play")) == ["Pause"]
  listen(500ms, slice: 100ms)
  expect tab.texts(css(".play")) == ["Play"] and muted(tab) == ["Steady", "Drifting"]
  expect Speakers.notes.is_empty() and hums() == []
}

// At 1 ahead the high tune is A4 A4 C5 C5, and the machines take turns to play it.
test "the bell, its trace and its line leave out the notes that only a muted generator has" {
  set_time_limit(120s)
  cases: List<(List<Text>, Text, List<Text>, Text)> = [
    ([], "4455", spread("A4 A4 C5 C5", 4, 0, 2), "The bell plays A4 A4 C5 C5."),
    (
      ["Steady"],
      "4.5.",
      ["A4 at 0.000", "C5 at 1.000"],
      "The bell plays A4 C5, and leaves out the muted notes.",
    ),
    (
      ["Drifting"],
      ".4.5",
      ["A4 at 0.500", "C5 at 1.500"],
      "The bell plays A4 C5, and leaves out the muted notes.",
    ),
    (["Steady", "Drifting"], "....", [], "That tune's notes are all muted, so the bell rests."),
  ]

  (names, trace, rung, line) = cases[each(0..4)]
  tab = start_playing(line: "1425_nHnn_dusk_brisk_120_3", frame_rate: 4, muting: names, at: 1)
  listen(2s, slice: 100ms)
  expect heard(Speakers.notes.filter(note => note.start < 2.0), :bell) == rung
  expect drawn(tab, ".editor .bead", 4) == trace and tab.texts(css(".bell-line")) == [line]
  expect drawn(tab, "#alignment-1 .roll .bead", 4) == "4455"
}

test "a mute is no part of the piece, and lasts until a reload" {
  set_time_limit(120s)
  tab = open_tab("/")
  tab.click("Mute Steady")
  expect tab.is_disabled("Undo") and muted(open_tab("/")) == []
  for label in [
    "Play", "Pause", "Restart", "Listen at 1 ahead", "Pause", "New piece", "Empty grid",
  ] {
    tab.click(label)
    expect muted(tab) == ["Steady"]
  }

  tab.click("A4 on step 1")
  listen(2s, slice: 100ms)
  expect Speakers.notes.map(note => note.hertz) == [440.0]
  tab.click("Undo")
  expect muted(tab) == ["Steady"]
  tab.reload()
  expect muted(tab) == []
}

test "a note that's placed while paused sounds once, even with both muted" {
  tab = open_tab("/")
  for label in ["Mute Steady", "Mute Drifting", "A4 on step 1"] { tab.click(label) }
  listen(2s, slice: 100ms)
  expect Speakers.notes.map(note => (note.hertz, note.level)) == [(440.0, 1.0)] and hums() == []
}

test "a mute changes neither the link, the time nor the MIDI file" {
  tab = open_tab("/#{plain_piece}")
  for _ in 0..2 {
    tab.click("Copy link")
    tab.click("Save MIDI")
    expect tab.copied() is some(link) and link.ends_with("/#{plain_piece}")
    expect tab.texts(css(".lap")) == ["1:04"]
    tab.click("Mute Drifting")
  }

  [unmuted, with_mute] = tab.downloads() else panic("there aren't two files")
  expect with_mute.body == unmuted.body
  expect read_song(with_mute.body).tracks[1..].map(track => track.notes.size) == [128, 132, 0]
}

test "the buttons work from the keyboard" {
  tab = open_tab("/")
  tab.focus("Save MIDI")
  for key in ["tab", "space", "tab", "enter"] { tab.press(key) }
  expect muted(tab) == ["Steady", "Drifting"] and tab.is_visible("Play")
  tab.press("space")
  expect muted(tab) == ["Steady"]
}

test "the buttons are big enough for a finger, and clear of the other controls" {
  set_time_limit(120s)
  tab = open_tab("/")
  width = each(320, 1000, 1168)
  tab.resize(width, 700)
  (above, below) = (tab.bounding_box("Save MIDI"), tab.bounding_box(css(".transport")))
  for name in ["Steady", "Drifting"] {
    button = tab.bounding_box("Mute {name}")
    expect button.width >= 44.0 and button.height >= 44.0
    expect 0.0 < button.x and button.x + button.width < F64(width)
    expect above.y + above.height < button.y and button.y + button.height < below.y
  }
}
