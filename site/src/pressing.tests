// Presses that stay down while the page moves on. In Night shift the first slip begins at 4.85 s on
// the speakers' clock, which is 4.8 s after the first note.
import test_tabs { BrowserTab, css, wait }
import ./helpers/fake_speakers { FakeSpeakers, listen, played }
import ./helpers/opening { open_phone, start_playing }
import ./helpers/pieces { piece_of }
import ./helpers/readings { bar, readout, saved_line }
import ./notation
import ./speakers { Speakers }
import ./tunes { Tune }

with test_tabs, Speakers = FakeSpeakers {}

type Means = mouse | finger | space

fn Means.press(self, tab: BrowserTab, control: Str) {
  match self {
    :mouse => {
      tab.hover(css(control))
      tab.pointer_down()
    }
    :finger => tab.finger_down(css(control), 8.0, 8.0)
    :space => {
      tab.focus(css(control))
      tab.key_down("space")
    }
  }
}

fn Means.lift(self, tab: BrowserTab) {
  match self {
    :mouse => tab.pointer_up()
    :finger => tab.finger_up()
    :space => {
      tab.key_repeat("space")
      tab.key_up("space")
    }
  }
}

// Waits for the last moments of Night shift's opening, presses a control, and keeps it down until
// the slip shows.
fn Means.press_late(self, tab: BrowserTab, control: Str) {
  listen(4500ms, slice: 750ms)
  wait(290ms)
  tab.set_frame_rate(20)
  expect readout(tab) == "Locked in unison: Loop 2 of 2"
  @press(tab, control)
  listen(160ms, slice: 80ms)
  expect tab.is_visible("Slipping toward 1 ahead") and tab.is_visible("Coming at 1 ahead")
  tab.set_frame_rate(1)
}

test "a press that begins on Hold this lock keeps unison, though the slip shows before it lifts" {
  set_time_limit(120s)
  means = Means.all[each(0..3)]
  tab = start_playing()
  means.press_late(tab, ".hold")
  expect tab.attribute(css(".hold"), "aria-pressed") == "false"
  means.lift(tab)
  tab.hide()
  listen(24s, slice: 750ms)
  tab.show()
  listen(1500ms, slice: 750ms)
  expect readout(tab) == "Locked in unison: Held until you let go"
  expect played(Speakers.notes, :drifting, 5.0) == "1461.8416.74"
}

test "a press that slides off, or that the browser takes over, does nothing" {
  set_time_limit(120s)
  (means, control) = (each(Means.mouse, Means.finger), each(".hold", ".spotlight .high"))
  tab = start_playing()
  means.press_late(tab, control)
  if means == :mouse {
    tab.point_at(css(control), -30.0, -30.0)
    tab.pointer_up()
  } else {
    tab.finger_move(css(control), 8.0, -60.0)
    tab.finger_up()
  }

  listen(1s, slice: 500ms)
  expect tab.attribute(css(".hold"), "aria-pressed") == "false" and tab.is_disabled("Undo")
  expect tab.name_of(css(".spotlight .high")) == "High tune at 1 ahead"
}

test "High and Linger go to the alignment that was named as they went down, in one step" {
  set_time_limit(120s)
  means = Means.all[each(0..3)]
  (control, stops) =
    each((".spotlight .high", "hLHnnDHnnLnn"), (".spotlight .linger input", "NLHnnDHnnLnn"))
  tab = start_playing()
  means.press_late(tab, control)
  expect tab.is_disabled("Undo")
  means.lift(tab)
  expect saved_line(tab) == "1461.8416.74_{stops}_dusk_gentle_300_4"
  expect tab.name_of(css(control)).ends_with("at 1 ahead")
  tab.click("Undo")
  expect saved_line(tab) == "1461.8416.74_nLHnnDHnnLnn_dusk_gentle_300_4"
  expect tab.is_disabled("Undo")
}

// A lock takes 1 s, or 1.5 s where it lingers, and a slip takes 3 s. From one alignment to the
// next, Skip, the list of loops and the doubled tune each come and go.
const varied_piece = "18.5_lHnL_dusk_brisk_480_3"

type Choice = tune(Tune) | linger | skip

test "every choice beside the grid goes to the alignment that was named as it went down" {
  set_time_limit(240s)
  (means, lead, down_for) =
    each((Means.mouse, 0, 2s), (Means.space, 0, 2s), (Means.mouse, 3, 3s), (Means.space, 3, 6s))
  choices: List<Choice> = [:tune(:high), :tune(:low), :tune(:doubled), :linger, :skip]
  choice = choices[each(0..5)]
  if choice == :skip and lead == 0 { return }

  var due = piece_of(varied_piece)
  match choice {
    :tune(tune) => due.toggle_tune(lead, tune)
    :linger => due.toggle_linger(lead)
    :skip => due.toggle_skip(lead)
  }

  control = match choice {
    :tune(tune) => ".spotlight .{tune.name}"
    :linger => ".spotlight .linger input"
    :skip => ".spotlight .skip input"
  }

  tab = start_playing(line: varied_piece, frame_rate: 2, at: lead)
  is_disabled = tab.is_disabled(css(control))
  if is_disabled and means == :space { return }
  heading = tab.texts(css("#spotlight-title"))
  means.press(tab, control)
  listen(down_for, slice: 500ms)
  expect tab.texts(css("#spotlight-title")) != heading and saved_line(tab) is none
  means.lift(tab)
  expect saved_line(tab) == if is_disabled { none } else { some(notation.write(due)) }
}

test "Enter acts once, as it goes down, and its repeats don't reach the next alignment" {
  set_time_limit(120s)
  tab = start_playing(line: varied_piece, frame_rate: 2, at: 0)
  tab.focus(css(".spotlight .high"))
  tab.key_down("enter")
  listen(2s, slice: 500ms)
  tab.key_repeat("enter")
  tab.key_up("enter")
  expect saved_line(tab) == "18.5_hHnL_dusk_brisk_480_3"
}

test "a press does nothing if its alignment has gone by the time that it lifts" {
  set_time_limit(120s)
  means = each(Means.mouse, Means.finger)
  tab = start_playing(line: varied_piece, frame_rate: 2, at: 0)
  tab.click("Add a step")
  tab.click("Listen at 4 ahead")
  means.press(tab, ".spotlight .high")
  tab.press("ctrl+z")
  listen(each(0s, 500ms), slice: 500ms)
  means.lift(tab)
  listen(500ms, slice: 250ms)
  expect saved_line(tab) == varied_piece and tab.is_enabled("Redo")
  expect tab.name_of(css(".spotlight .high")) == "High tune at Unison"
}

test "Hold goes back to its lock even if the page was paused meanwhile, and leaves it paused" {
  set_time_limit(120s)
  tab = start_playing(line: varied_piece, frame_rate: 2, at: 2)
  Means.space.press(tab, ".hold")
  listen(2s, slice: 500ms)
  tab.press("p")
  Means.space.lift(tab)
  expect readout(tab) == "Locked 2 steps apart: Held until you let go" and tab.is_visible("Play")
}

test "a press on Pause doesn't start the piece again, if it ends before the press lifts" {
  set_time_limit(120s)
  tab = start_playing(line: "end_{varied_piece}", frame_rate: 2, at: 3)
  Means.space.press(tab, ".play")
  listen(7s, slice: 500ms)
  expect tab.is_visible("Play")
  Means.space.lift(tab)
  expect tab.is_visible("Play")
}

test "a finger that stays down for long presses a control just once" {
  set_time_limit(120s)
  tab = start_playing(line: varied_piece, frame_rate: 2, at: 0)
  for control in [".spotlight .linger", ".hold"] {
    Means.finger.press(tab, control)
    listen(2s, slice: 500ms)
    Means.finger.lift(tab)
  }

  listen(1s, slice: 500ms)
  expect saved_line(tab) == "18.5_LHnL_dusk_brisk_480_3"
  expect readout(tab) == "Locked 1 step apart: Held until you let go"
}

// The piece ends 20 s after its first note.
test "a press on Hold that lifts after the end brings back the closing lock, with its loops done" {
  set_time_limit(120s)
  tab = start_playing(line: "end_1425_nn-n-n-_dusk_brisk_120_3")
  listen(19s, slice: 500ms)
  Means.mouse.press(tab, ".hold")
  listen(2s, slice: 500ms)
  expect bar(tab) == "Play, Locked in unison, Loop 1 of 2"
  Means.mouse.lift(tab)
  expect bar(tab) == "Pause, Closing lock in unison, Held until you let go"
  listen(5s, slice: 500ms)
  tab.click("Hold this lock")
  listen(500ms, slice: 500ms)
  expect bar(tab) == "Pause, Closing lock in unison, Loop 2 of 2"
  listen(1s, slice: 100ms)
  expect bar(tab) == "Play, Locked in unison, Loop 1 of 2"
  expect Speakers.notes.count(note => note.voice == :steady and note.start > 20.1) == 12
}

test "on a phone, Enter's repeats leave Hold on, and a long touch on Skip is one step to undo" {
  set_time_limit(120s)
  tab = open_phone(390, 800)
  tab.set_frame_rate(1)
  tab.focus(css(".hold"))
  tab.key_down("enter")
  for _ in 0..5 {
    expect tab.attribute(css(".hold"), "aria-pressed") == "true"
    tab.key_repeat("enter")
  }

  tab.key_up("enter")
  expect tab.attribute(css(".hold"), "aria-pressed") == "true"

  for label in ["Listen at 3 ahead", "Pause"] { tab.click(label) }
  Means.finger.press(tab, ".spotlight .skip")
  wait(1s)
  Means.finger.lift(tab)
  expect tab.texts(css(".mark.skipped")) == ["3"]
  tab.click("Undo")
  expect tab.texts(css(".mark.skipped")) == [] and tab.is_disabled("Undo")
}
