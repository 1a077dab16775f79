// Presses that stay down while the page moves on. In Night shift the first slip begins at 4.85 s on
// the speakers' clock, which is 4.8 s after the first note.
import test_tabs { BrowserTab, css, open_tab }
import ./listening { FakeSpeakers, listen, played }
import ./reading { readout }
import ./speakers { Speakers }

with test_tabs, Speakers = FakeSpeakers {}

type Means = mouse | finger | space

fn Means.press(self, tab: BrowserTab, control: Str) {
  match self {
    :mouse => {
      tab.hover(css(control))
      tab.pointer_down()
    }
    :finger => tab.finger_down(css(control), 8.0, 8.0)
    :space => {
      tab.focus(css(control))
      tab.key_down("space")
    }
  }
}

fn Means.lift(self, tab: BrowserTab) {
  match self {
    :mouse => tab.pointer_up()
    :finger => tab.finger_up()
    :space => {
      tab.key_repeat("space")
      tab.key_up("space")
    }
  }
}

// Presses a control in unison's last moments, and keeps it down until the slip shows.
fn press_late(means: Means, control: Str) -> BrowserTab {
  tab = open_tab("/")
  tab.set_frame_rate(1)
  tab.click("Play")
  listen(3750ms, slice: 250ms)
  tab.set_frame_rate(20)
  listen(1040ms, slice: 80ms)
  expect readout(tab) == "Locked in unison: Loop 2 of 2"
  means.press(tab, control)
  listen(160ms, slice: 20ms)
  expect tab.is_visible("Slipping toward 1 ahead") and tab.is_visible("Coming at 1 ahead")
  tab.set_frame_rate(1)
  tab
}

test "a press that begins on Hold this lock keeps unison, though the slip shows before it lifts" {
  set_time_limit(120s)
  means = Means.all[each(0..3)]
  tab = press_late(means, ".hold")
  expect tab.attribute(css(".hold"), "aria-pressed") == "false"
  means.lift(tab)
  listen(25500ms, slice: 500ms)
  expect readout(tab) == "Locked in unison: Held until you let go"
  expect played(Speakers.notes, :drifting, 5.0) == "1461.8416.74"
}

test "a press that slides off, or that the browser takes over, does nothing" {
  set_time_limit(120s)
  (means, control) = (each(Means.mouse, Means.finger), each(".hold", ".spotlight .high"))
  tab = press_late(means, control)
  if means == :mouse {
    tab.point_at(css(control), -30.0, -30.0)
    tab.pointer_up()
  } else {
    tab.finger_move(css(control), 8.0, -60.0)
    tab.finger_up()
  }

  listen(1s, slice: 500ms)
  expect tab.attribute(css(".hold"), "aria-pressed") == "false" and tab.is_disabled("Undo")
  expect tab.name_of(css(".spotlight .high")) == "High tune at 1 ahead"
}

test "High and Linger go to the alignment that was named as they went down, in one step" {
  set_time_limit(120s)
  means = Means.all[each(0..3)]
  (control, stops) =
    each((".spotlight .high", "hLHnnDHnnLnn"), (".spotlight .linger input", "NLHnnDHnnLnn"))
  tab = press_late(means, control)
  expect tab.is_disabled("Undo")
  means.lift(tab)
  expect tab.stored(:local, "piece") == "\"1461.8416.74_{stops}_dusk_gentle_300_4\""
  expect tab.name_of(css(control)).ends_with("at 1 ahead")
  tab.click("Undo")
  expect tab.stored(:local, "piece") == `"1461.8416.74_nLHnnDHnnLnn_dusk_gentle_300_4"`
  expect tab.is_disabled("Undo")
}
