import test_tabs { open_tab, role }
import ./helpers/fake_speakers { FakeSpeakers, listen, played }
import ./helpers/opening { start_playing }
import ./helpers/readings { readout }

with test_tabs, Speakers = FakeSpeakers {}

test "a note sounds as it's placed, but not as it's cleared" {
  tab = open_tab("/")
  tab.click("A4 on step 1")
  listen(1s)
  tab.click("A4 on step 1")
  tab.click("A4 on step 3")
  expect Speakers.notes.map(note => (note.hertz, note.start)) == [(440.0, 0.05), (440.0, 1.05)]
}

// In the first preset a loop takes 2.4 s, and a slip or a lingering lock takes four of them.
test "the machines lock, slip a step, and lock again with the chosen tune" {
  set_time_limit(120s)
  tab = start_playing(frame_rate: 5)
  listen(3s)
  expect readout(tab) == "Locked in unison: Loop 2 of 2"
  listen(3s)
  expect readout(tab) == "Slipping toward 1 ahead: Running 2.1% fast"
  expect Speakers.last_hum_speed() == 49.0 / 48.0
  listen(12s)
  expect readout(tab) == "Locked 1 step apart: Loop 2 of 4"
  expect Speakers.last_hum_speed() == 1.0

  expect played(Speakers.notes, :drifting, 0.05) == "1461.8416.74"
  expect played(Speakers.notes, :steady, 14.45) == "1461.8416.74"
  expect played(Speakers.notes, :drifting, 14.45) == "461.8416.741"
  expect played(Speakers.notes, :bell, 14.45) == "1411.411..41"
  expect not Speakers.notes.any(note => note.voice == :bell and note.start < 14.4)

  // It fits 49 steps into the slip's 9.6 s.
  slipping = Speakers.notes.filter(note => note.voice == :drifting and note.start > 4.8)
  expect slipping[..3].map(note => note.start.to_fixed(4)) == ["4.8500", "5.0459", "5.2418"]
}

test "a whole lap in a hidden tab ends in unison, on the beat" {
  set_time_limit(120s)
  tab = open_tab("/")
  tab.click("Play")
  tab.hide()

  // That's five locks of 4 loops, seven of 2, and twelve slips of 4, or 196.8 s.
  listen(200s, slice: 1s)
  expect played(Speakers.notes, :steady, 196.85) == "1461.8416.74"
  expect played(Speakers.notes, :drifting, 196.85) == "1461.8416.74"
  tab.show()
  listen(100ms)
  expect readout(tab) == "Locked in unison: Loop 2 of 2"
}

test "Pause silences what was booked, and Play goes on from the same step" {
  tab = open_tab("/")
  tab.click("Play")
  listen(1100ms)
  expect Speakers.humming() == [:steady, :drifting]
  tab.click("Pause")
  listen(8900ms)
  expect Speakers.humming() == []
  expect played(Speakers.notes, :steady, 0.05) == "1461.8......"
  tab.click("Play")
  listen(2s)
  expect played(Speakers.notes, :steady, 10.05) == "8416.741461."
}

test "Play goes on from the step that was heard, even if the picture had fallen behind"
    with Speakers = FakeSpeakers { lag: 0.2 } {
  // The ear is in the seventh step or the ninth. With a frame a second, one of them has no frame.
  (time, resumed) = each((1500ms, "416.741461.8"), (1900ms, "6.741461.841"))
  tab = start_playing()
  listen(time, slice: 100ms)
  tab.click("Pause")
  listen(3s - time, slice: 100ms)
  tab.click("Play")
  listen(1200ms, slice: 100ms)
  expect played(Speakers.notes, :steady, 3.05) == resumed
}

test "after a stall, all three instruments go on together from the next step" {
  _ = start_playing(frame_rate: 5, at: 1)
  listen(100ms)
  Speakers.slept += 60.0
  listen(1900ms)
  expect played(Speakers.notes, :steady, 0.05) == "1461.841...."

  // The page wakes at 200 ms, when the fake's clock may be a slice behind.
  resumed = Speakers.notes.first_where(note => note.start > 1.5)?.start else panic("it stopped")
  expect 60.22 < resumed < 60.26
  expect played(Speakers.notes, :steady, resumed) == "6.741461.841"
  expect played(Speakers.notes, :drifting, resumed) == ".741461.8416"
  expect played(Speakers.notes, :bell, resumed) == "..411411.411"
}

test "pressing Play and Pause quickly doesn't play anything twice" {
  tab = open_tab("/")
  for label in ["Play", "Pause", "Play", "Restart"] { tab.click(label) }
  listen(2s)
  expect played(Speakers.notes, :steady, 0.05) == "1461.8416.74"
}

test "a note that's placed in mid-play is heard on its very next turn, and only then" {
  tab = open_tab("/")
  tab.click("Play")
  listen(600ms)
  tab.click("F4 on step 5")
  listen(2s)
  expect played(Speakers.notes, :steady, 0.05) == "146128416.74"
}

test "Hold lets a slip finish, keeps the lock, and lets go at the end of a loop" {
  set_time_limit(120s)
  tab = start_playing(frame_rate: 2)
  listen(6s)
  tab.click("Hold next lock")
  listen(55s, slice: 200ms)
  expect readout(tab) == "Locked 1 step apart: Held until you let go"
  tab.click("Hold this lock")
  expect readout(tab) == "Locked 1 step apart: Loop 4 of 4"
  listen(3s)
  expect readout(tab) == "Slipping toward 2 ahead: Running 2.1% fast"
}

test "Hold catches a lock even though its slip was already booked" {
  set_time_limit(120s)
  tab = start_playing(frame_rate: 5)
  listen(4700ms)
  tab.click("Hold this lock")
  listen(3s)
  expect played(Speakers.notes, :drifting, 4.85) == "1461.8416.74"
}

test "Restart goes back to unison, and doesn't start machines that are paused" {
  tab = start_playing(frame_rate: 5)
  listen(6s)
  tab.click("Pause")
  tab.click("Restart")
  expect readout(tab) == "Locked in unison: Loop 1 of 2" and tab.is_visible("Play")
}

test "the volume reaches the speakers" {
  tab = open_tab("/")
  tab.click("Play")
  expect Speakers.volume == 0.8
  tab.type("Volume", "25")
  expect Speakers.volume == 0.25
}

test "a browser with no sound says so" with Speakers = FakeSpeakers { can_open: false } {
  tab = open_tab("/")
  tab.click("Play")
  expect tab.has_text(role(:alert), "can't make sound") and tab.is_visible("Play")
}
