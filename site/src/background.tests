// Leaves the page in a background tab. While it's silent, Chromium wakes it only once a minute.
import random
import test_tabs { BrowserTab, css, open_blank_tab, open_tab, wait }
import ./helpers/fake_speakers { FakeSpeakers, heard, listen }
import ./helpers/opening { start_playing }
import ./helpers/pieces { piece_of }
import ./helpers/plain_player { PlainPlayer }
import ./helpers/readings { bar }
import ./score { Voice }
import ./speakers { Speakers }

with test_tabs, Speakers = FakeSpeakers {}

fn toggle_both(tab: BrowserTab) {
  for name in ["Steady", "Drifting"] { tab.click("Mute {name}") }
}

test "a silent piece comes to its end in the background" {
  tab = open_tab("/#end_1425_nnnn_dusk_gentle_120_3")
  if each(true, false) { toggle_both(tab) } else { tab.type("Volume", "0") }
  tab.click("Play")
  tab.hide()
  for _ in 0..3 {
    Speakers.slept += 59.8
    wait(200ms)
  }

  tab.show()
  listen(50ms)
  expect bar(tab) == "Play, Locked in unison, Loop 1 of 2"
}

// The first note is at 0.05 s on the speakers' clock.
test "a silent piece is where it would have been when the listener comes back" {
  tab = open_tab("/#1425_nnnn_dusk_brisk_120_3")
  toggle_both(tab)
  tab.click("Play")
  tab.hide()
  for _ in 0..3 {
    Speakers.slept += 59.8
    wait(200ms)
  }

  Speakers.slept += 28.55
  tab.show()
  listen(50ms)
  expect bar(tab) == "Pause, Locked 1 step apart, Loop 1 of 2"
  listen(650ms)
  expect Speakers.notes.is_empty() and Speakers.hums.is_empty()
  toggle_both(tab)
  expect heard(Speakers.notes, :steady, start: 0.05)[0] == "C5 at 209.500"
  expect heard(Speakers.notes, :drifting, start: 0.05)[0] == "D4 at 209.500"
}

test "a Hold in mid-slip keeps the next lock while the tab sleeps" {
  tab = start_playing(line: "1425_nnnn_dusk_brisk_120_3", muting: ["Steady", "Drifting"])
  listen(6s, slice: 500ms)
  tab.click("Hold next lock")
  tab.hide()
  for _ in 0..2 {
    Speakers.slept += 59.8
    wait(200ms)
  }

  tab.show()
  listen(1s, slice: 500ms)
  expect bar(tab) == "Pause, Locked 1 step apart, Held until you let go"
}

// These slip a step at a time, pass over alignments, and come to an end.
const lines: List<Text> = [
  "18.5_lHdl_dusk_brisk_480_3", "14625_nH5l-nd-_rain_gentle_330_4",
  "end_1425_nHnl_dusk_brisk_190_3",
]

// The plain player never sleeps, and is heard all along. The page sleeps for drawn times, from the
// moment that it's hidden, and another tab changes the piece in between.
test "however a hidden tab sleeps, it comes back where it would have been, and plays nothing late" {
  set_time_limit(120s)
  seed = each(0..18)
  var dice = random.new(u32(seed))
  (tab, other) = (open_blank_tab(), open_blank_tab())
  tab.store(:local, "piece", "\"{lines[seed % 3]}\"")
  for either in [tab, other] { either.visit("/") }
  tab.set_frame_rate(2)
  var model = PlainPlayer(piece_of(lines[seed % 3]), 0.0)
  is_muted = seed % 2 == 0
  if is_muted { toggle_both(tab) } else { tab.type("Volume", "0") }
  tab.click("Play")
  model.play()
  if seed % 5 == 4 {
    tab.click("Hold this lock")
    model.lift_hold()
  }

  tab.hide()
  for nap in 0..4 {
    Speakers.slept += F64(dice.below([2000, 60_000][dice.below(2)])) / 1000.0 + 0.0001
    (woke, booked) = (Speakers.now(), Speakers.notes.count(note => note.start < Speakers.now()))
    model.wait_until(woke)
    if model.has_heard_the_end() { model.finish() }
    match if nap == 3 { 0 } else { 1 + dice.below(3) } {
      0 => tab.show()
      1 => {
        other.click(css("#alignment-0 .linger input"))
        model.piece.toggle_linger(0)
      }
      2 => {
        other.type("Ending", "Go round")
        model.piece.settings.ending = :go_round
      }
      else => wait(200ms)
    }

    expect Speakers.notes.count(note => note.start < woke) == booked
  }

  expect tab.is_visible("Pause") == model.is_playing
  if is_muted {
    expect Speakers.notes.is_empty() and Speakers.hums.is_empty()
    toggle_both(tab)
  }

  // This leaves out the step that it came back in.
  from = Speakers.now() + 0.55
  listen(3s, slice: 200ms)
  model.wait_until(Speakers.now())
  for voice in Voice.all {
    found = Speakers.notes.filter(note => note.voice == voice and from < note.start < from + 2.0)
    due = model.sounds.filter(sound => sound.voice == voice and from < sound.start < from + 2.0)
    expect found.map(note => note.hertz.round()) == due.map(sound => sound.hertz.round())
    for i, note in found { expect (note.start - due[i].start).abs() < 0.000001 }
  }
}
