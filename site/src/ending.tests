// Plays pieces that end. The first note comes 0.05 s after Play, and the times here count from it.
import test_tabs { BrowserTab, css, open_tab }
import ./helpers/fake_speakers { FakeSpeakers, heard, listen, spread }
import ./helpers/opening { start_playing }
import ./helpers/readings { bar, readout }
import ./score { Voice }
import ./speakers { Speakers }

with test_tabs, Speakers = FakeSpeakers {}

const waiting = "Play, Locked in unison, Loop 1 of 2"

fn make_small_piece() -> BrowserTab {
  tab = open_tab("/#1425_nHnn_dusk_brisk_120_3")
  tab.set_frame_rate(1)
  for lead in [2, 3] { tab.click("Skip at {lead} ahead") }
  tab.type("Ending", "End at unison")
  tab
}

fn time(tab: BrowserTab) -> Text { tab.texts(css(".lap"))[0] }

fn expect_small_piece(start: F64) {
  (unison, ahead) = ("D4 A4 F4 C5", "A4 F4 C5 D4")
  expect heard(Speakers.notes, :steady, start: start) == spread(unison, 76, 0, 38)
  expect heard(Speakers.notes, :bell, start: start) == spread("A4 A4 C5 C5", 12, 16, 22)
  expect heard(Speakers.notes, :drifting, start: start)
    == spread(unison, 8, 0, 4)
      + spread(unison, 25, 4, 16)
      + spread(ahead, 12, 16, 22)
      + spread(ahead, 27, 22, 34)
      + spread(unison, 8, 34, 38)
}

// When each slip begins.
fn slips() -> List<Text> {
  var found = List<Text>(), before = 1.0
  for (start, speed) in Speakers.hum_speeds {
    if speed > before { found.push((start - 0.05).to_fixed(2)) }
    before = speed
  }

  found
}

test "the time counts skips, own lengths and the closing lock, which a reload and a link keep" {
  set_time_limit(120s)
  tab = open_tab("/")
  for lead in [3, 4, 7, 8, 10, 11] { tab.click("Skip at {lead} ahead") }
  tab.type("Loops at 5 ahead", "10 loops")
  tab.type("Ending", "End at unison")
  expect time(tab) == "2:10"
  tab.type("Linger for", "3")
  expect time(tab) == "2:00"
  tab.click("Linger at 5 ahead")
  expect time(tab) == "1:41"
  tab.click("Linger at 5 ahead")
  expect time(tab) == "2:00" and time(open_tab("/")) == "2:00"

  if each(false, true) { tab.reload() }
  tab.click("Copy link")
  for copy_of_it in [tab, open_tab(tab.address(), browser: "friend")] {
    expect time(copy_of_it) == "2:00" and copy_of_it.value("Ending") == "end_at_unison"
    expect copy_of_it.texts(css(".mark.skipped")) == ["3", "4", "7", "8", "10", "11"]
    expect copy_of_it.value("Loops at 5 ahead") == "10"
  }

  tab.click("Undo")
  expect time(tab) == "1:41"
}

test "the small piece plays to its end, waits at the opening, and plays again" {
  set_time_limit(120s)
  tab = make_small_piece()
  expect time(tab) == "0:38"
  for start in [0.05, 45.05] {
    tab.click("Play")
    listen(35500ms, slice: 250ms)
    expect bar(tab) == "Pause, Closing lock in unison, Loop 1 of 2"
    listen(2500ms, slice: 250ms)
    expect bar(tab) == "Pause, Closing lock in unison, Loop 2 of 2"
      and Speakers.humming() == [:steady, :drifting]
    listen(500ms, slice: 250ms)
    expect bar(tab) == waiting and Speakers.humming() == []
    listen(6500ms, slice: 250ms)
    expect_small_piece(start)
  }
}

test "it ends in a hidden tab too" {
  tab = make_small_piece()
  tab.click("Play")
  tab.hide()
  listen(41s, slice: 1s)
  expect Speakers.humming() == []
  expect_small_piece(0.05)
}

test "with every alignment skipped, its one slip gains a whole loop" {
  tab = make_small_piece()
  tab.click("Skip at 1 ahead")
  expect time(tab) == "0:20"
  tab.click("Play")
  listen(6s, slice: 250ms)
  expect readout(tab) == "Slipping toward unison: Running 16.7% fast"
  listen(15s, slice: 250ms)
  expect bar(tab) == waiting
    and Voice.all.map(voice => heard(Speakers.notes, voice).size) == [40, 44, 0]
}

test "a slip that's under way keeps its goal, and the next one follows the new ticks" {
  set_time_limit(120s)
  tab = make_small_piece()
  tab.click("Play")
  listen(8s, slice: 250ms)
  tab.click(css("#alignment-1 .skip input"))
  listen(17s, slice: 250ms)
  tab.click(css("#alignment-2 .skip input"))
  listen(15s, slice: 250ms)
  expect_small_piece(0.05)
  tab.click("Play")
  listen(17500ms, slice: 250ms)
  expect readout(tab) == "Locked 2 steps apart: Loop 1 of 2"
}

test "Hold keeps the closing lock while its last step is in the ear"
    with Speakers = FakeSpeakers { lag: 0.25 } {
  set_time_limit(120s)
  tab = make_small_piece()
  tab.click("Play")
  listen(38s, slice: 250ms)
  listen(100ms)
  tab.click("Hold this lock")
  listen(20500ms, slice: 250ms)
  expect bar(tab) == "Pause, Closing lock in unison, Held until you let go"
    and Speakers.humming() == [:steady, :drifting]

  // It started again 38.15 s after Play, and is let go in its eleventh loop since.
  tab.click("Hold this lock")
  listen(5s, slice: 250ms)
  expect bar(tab) == waiting and slips() == ["4.00", "22.00"]
  for voice in [Voice.steady, :drifting] {
    expect heard(Speakers.notes, voice, start: 38.15) == spread("D4 A4 F4 C5", 44, 0, 22)
  }
}

test "a jump to a skipped alignment locks there, and Go round calls off the end" {
  goes_round = each(false, true)
  tab = make_small_piece()
  tab.click("Listen at 2 ahead")
  listen(17250ms, slice: 250ms)
  expect readout(tab) == "Closing lock in unison: Loop 1 of 2"
  if goes_round { tab.type("Ending", "Go round") }
  listen(5s, slice: 250ms)
  if goes_round {
    expect slips() == ["4.00", "20.00"] and tab.is_visible("Slipping toward 1 ahead")
  } else {
    expect slips() == ["4.00"] and bar(tab) == waiting
    expect heard(Speakers.notes, :drifting)[8..]
      == spread("F4 C5 D4 A4", 26, 4, 16) + spread("D4 A4 F4 C5", 8, 16, 20)
  }
}

// Its closing lock, or its second lock in unison, is from 4 s to 5 s.
const one_slip_piece = "1425_nn-n-n-_dusk_brisk_480_3"

test "a pause or a change of length leaves it the closing lock, but a restart or a jump doesn't" {
  set_time_limit(120s)
  (labels, is_closing) = each(
    ("Pause,Play", true),
    ("Add a step", true),
    ("Pause,Add a step,Play", true),
    ("Restart", false),
    ("Listen at Unison", false),
  )
  tab = start_playing(line: "end_{one_slip_piece}", frame_rate: 10)
  listen(4400ms, slice: 100ms)
  for label in labels.split(',') { tab.click(label) }
  listen(300ms, slice: 100ms)
  expect tab.is_visible(if is_closing { "Closing lock in unison" } else { "Locked in unison" })
  listen(2s, slice: 250ms)
  expect (bar(tab) == waiting) == is_closing and slips().size == if is_closing { 1 } else { 2 }
}

test "End at unison can be chosen for as long as that lock is in the ear"
    with Speakers = FakeSpeakers { lag: 0.25 } {
  set_time_limit(120s)

  // The second is too late to call off the slip's first two steps.
  (pressed, steps) = each((4500ms, 40), (5200ms, 42))
  tab = start_playing(line: one_slip_piece, frame_rate: 10)
  listen(pressed, slice: 100ms)
  expect tab.is_visible("Locked in unison")
  tab.type("Ending", "End at unison")
  listen(2s, slice: 250ms)
  expect bar(tab) == waiting and heard(Speakers.notes, :steady).size == steps
}

test "so can Go round" with Speakers = FakeSpeakers { lag: 0.25 } {
  tab = start_playing(line: "end_{one_slip_piece}", frame_rate: 10)
  listen(5200ms, slice: 100ms)
  tab.type("Ending", "Go round")
  listen(1s, slice: 250ms)
  expect tab.is_visible("Slipping toward unison") and slips() == ["1.00", "5.20"]
}
