import test_tabs { css, open_tab }
import ./helpers/fake_speakers { FakeSpeakers, listen, played }
import ./helpers/opening { start_playing }
import ./helpers/readings { drawn }
import ./speakers { Speakers }

with test_tabs, Speakers = FakeSpeakers {}

test "listening at an alignment plays it, and every panel shows what's played" {
  tab = open_tab("/")
  tab.click("Listen at 5 ahead")
  listen(1400ms)
  expect played(Speakers.notes, :drifting, 0.05) == "8416.741461."
  expect drawn(tab, ".editor .roll .drifting", 12) == "8416.741461."
  expect played(Speakers.notes, :bell, 0.05) == ".4....41...."
  expect drawn(tab, ".editor .bead", 12) == ".4....41...."
  expect drawn(tab, ".spotlight .high .bead", 12) == "8.66.8..667."
  expect tab.is_visible("Hidden at 5 ahead") and tab.is_visible("The bell plays A4 A4 D4.")
  expect tab.texts(css("[aria-current='true'] h3")) == ["5 ahead"]
  expect tab.attribute(css(".playhead rect"), "x") == "50.00%"
}

test "picking another tune in mid-lock changes what the bell plays from the next step" {
  tab = open_tab("/")
  tab.click("Listen at 5 ahead")
  listen(700ms)
  tab.click(css(".spotlight .high"))
  listen(2s)
  expect played(Speakers.notes, :bell, 0.05) == ".4...8..667."
}

test "during a slip no tune is traced, and choices go to the lock that's coming" {
  set_time_limit(120s)
  tab = start_playing(frame_rate: 2, at: 2)
  listen(11s, slice: 200ms)
  expect tab.is_visible("Coming at 3 ahead")
  expect tab.count(css(".editor .bead")) == 0 and tab.count(css("[aria-current='true'] h3")) == 0
  tab.click(css(".spotlight .linger input"))
  expect tab.is_checked(css("#alignment-3 .linger input"))
  listen(10s, slice: 200ms)
  expect tab.is_visible("Hidden at 3 ahead") and tab.is_visible("Loop 1 of 4")
}

test "unticking Linger lets the lock end with the loop that it's on" {
  set_time_limit(120s)
  tab = start_playing(frame_rate: 5, at: 2)
  listen(5s)
  tab.click(css("#alignment-2 .linger input"))
  listen(3s)
  expect tab.is_visible("Slipping toward 3 ahead")
}

test "shortening the pattern under the alignment that's playing goes on from unison" {
  tab = open_tab("/")
  tab.click("Listen at 11 ahead")
  listen(500ms)
  tab.click("Remove a step")
  expect tab.is_visible("Locked in unison")
  listen(2s)
  expect played(Speakers.notes, :steady, 0.65) == "1461.8416.71"
  expect played(Speakers.notes, :drifting, 0.65) == "1461.8416.71"
}

test "the bell swells in and fades out, unless the lock is held" {
  is_held = each(false, true)
  tab = open_tab("/#4444_dnnn_dusk_gentle_480_4")
  if is_held { tab.click("Hold this lock") }
  tab.click("Play")
  levels = Speakers.notes.filter(note => note.voice == :bell).map(note => note.level.to_fixed(2))
  expect [0, 2, 4, 6].map(step => levels[step])
    == ["0.30", "0.65", "1.00", if is_held { "1.00" } else { "0.65" }]
  expect Speakers.notes.all(note => note.voice == :bell or note.level == 1.0)
}

test "a chosen tune that has no notes leaves the bell silent, and says so" {
  tab = open_tab("/#1234_ndnn_dusk_gentle_480_4")
  tab.click("Listen at 1 ahead")
  expect tab.is_visible("That tune has no notes now, so the bell rests.")
  expect not Speakers.notes.any(note => note.voice == :bell)
}

test "shortening it further stays in unison, however quick the presses are" {
  tab = open_tab("/")
  tab.click("Listen at 11 ahead")
  listen(500ms)
  if each(false, true) { tab.click("Pause") }
  for _ in 0..3 { tab.click("Remove a step") }
  listen(500ms)
  expect tab.texts(css(".readout strong")) == ["Locked in unison"]
}
