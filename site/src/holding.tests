// Presses Hold as a lock is ending. In the first preset a step takes 0.2 s, and the first slip
// begins at 4.85 s and takes 9.6 s.
import test_tabs { BrowserTab, css }
import ./helpers/fake_speakers { FakeSpeakers, listen, played }
import ./helpers/opening { start_playing }
import ./helpers/readings { readout }
import ./scales { Scale }
import ./speakers { Speakers }

with test_tabs, Speakers = FakeSpeakers {}

// Listens from Play until `time`, with enough frames toward the end for the page to keep up.
fn listen_closely(tab: BrowserTab, time: Duration) {
  listen(3s, slice: 200ms)
  tab.set_frame_rate(10)
  listen(time - 3s, slice: 10ms)
  tab.set_frame_rate(1)
}

test "Hold keeps the lock that's shown, though the slip is on its way to the ear"
    with Speakers = FakeSpeakers { lag: 0.25 } {
  set_time_limit(120s)
  tab = start_playing()
  listen_closely(tab, 4950ms)
  expect readout(tab) == "Locked in unison: Loop 2 of 2"
  tab.click("Hold this lock")
  listen(20s, slice: 200ms)
  expect readout(tab) == "Locked in unison: Held until you let go"
  expect played(Speakers.notes, :steady, 5.0) == "1461.8416.74"
  expect played(Speakers.notes, :drifting, 5.0) == "1461.8416.74"
}

test "H keeps the lock that's shown, though the slip is too near to cancel" {
  set_time_limit(120s)
  tab = start_playing()
  listen_closely(tab, 4820ms)
  tab.press("h")
  listen(20s, slice: 200ms)
  expect readout(tab) == "Locked in unison: Held until you let go"
  expect played(Speakers.notes, :steady, 4.87) == "1461.8416.74"
  expect played(Speakers.notes, :drifting, 4.87) == "1461.8416.74"
}

test "a Hold that's in time moves no note" {
  set_time_limit(120s)
  tab = start_playing()
  listen_closely(tab, each(4100ms, 4790ms))
  tab.click("Hold this lock")
  listen(6s, slice: 200ms)
  expect readout(tab) == "Locked in unison: Held until you let go"
  for loops in 0..4 {
    expect played(Speakers.notes, :steady, 0.05 + 2.4 * F64(loops)) == "1461.8416.74"
    expect played(Speakers.notes, :drifting, 0.05 + 2.4 * F64(loops)) == "1461.8416.74"
  }

  // That's ten notes a loop from each machine, so there are none between the steps.
  expect Speakers.notes.count(note => note.start < 9.6) == 80
}

test "once the slip is shown, Hold lets it run and keeps the next lock"
    with Speakers = FakeSpeakers { lag: 0.25 } {
  set_time_limit(120s)
  tab = start_playing()
  listen_closely(tab, 5300ms)
  tab.click("Hold next lock")
  listen(20s, slice: 200ms)
  expect readout(tab) == "Locked 1 step apart: Held until you let go"
  expect Speakers.hum_speeds.count(((_, speed)) => speed > 1.0) == 48
  expect played(Speakers.notes, :drifting, 14.45) == "461.8416.741"
}

test "a lock that was held late has had its loops, and slips at the end of the one it's on"
    with Speakers = FakeSpeakers { lag: 0.25 } {
  set_time_limit(120s)
  tab = start_playing()
  listen_closely(tab, 4950ms)
  tab.click("Hold this lock")
  listen(1s)
  tab.click("Hold this lock")
  expect readout(tab) == "Locked in unison: Loop 2 of 2"
  listen(13s, slice: 200ms)
  expect readout(tab) == "Locked 1 step apart: Loop 1 of 4"

  // It restarted at 5 s, so the slip is from 12 steps after that to 60 steps after.
  slipping = Speakers.hum_speeds.filter(((start, speed)) => start > 4.9 and speed > 1.0)
  expect slipping.size == 48 and slipping[0].0.to_fixed(2) == "7.40"
  expect played(Speakers.notes, :steady, 17.0) == "1461.8416.74"
  expect played(Speakers.notes, :drifting, 17.0) == "461.8416.741"
}

test "after a late Hold on the longest lock, the bell goes on with its tune"
    with Speakers = FakeSpeakers { lag: 0.25 } {
  set_time_limit(120s)
  tab = start_playing(line: "1425_nHnn_dusk_gentle_120_16", at: 1)
  listen(32s, slice: 200ms)
  listen(150ms)
  tab.click("Hold this lock")
  listen(4s, slice: 200ms)
  expect readout(tab) == "Locked 1 step apart: Held until you let go"

  (a4, c5) = (Scale.dusk.hertz(3), Scale.dusk.hertz(4))
  bell = Speakers.notes.filter(note => note.voice == :bell and 32.0 < note.start < 36.0)
  expect bell.map(note => note.hertz) == [a4, a4, c5, c5, a4, a4, c5, c5]
  for step, note in bell {
    expect (note.start - 32.2 - 0.5 * F64(step)).abs() < 0.000001 and note.level == 1.0
    expect Speakers.notes.any(other => {
      other.voice != :bell and other.start == note.start and other.hertz == note.hertz
    })
  }
}

test "ticking Linger after a Hold gives the rest of those loops, whether or not Hold was late" {
  set_time_limit(120s)
  (time, slip_start) = each((4790ms, "9.65"), (4820ms, "9.67"))
  tab = start_playing()
  listen_closely(tab, time)
  tab.click("Hold this lock")
  listen(1s, slice: 200ms)
  tab.click(css(".spotlight .linger input"))
  tab.click("Hold this lock")
  expect readout(tab) == "Locked in unison: Loop 3 of 4"
  listen(4s, slice: 200ms)
  slipping = Speakers.hum_speeds.filter(((start, speed)) => start > 4.9 and speed > 1.0)
  expect slipping[0].0.to_fixed(2) == slip_start
}

test "a late Hold keeps unison, even if the slip out of it is bound for unison too"
    with Speakers = FakeSpeakers { lag: 0.25 } {
  set_time_limit(120s)
  tab = start_playing(line: "1425_nn-n-n-_dusk_brisk_120_3")
  listen(4200ms, slice: 100ms)
  tab.click("Hold this lock")
  listen(3s, slice: 200ms)
  expect readout(tab) == "Locked in unison: Held until you let go"
  expect Speakers.hum_speeds.count(((_, speed)) => speed > 1.0) == 1
}
