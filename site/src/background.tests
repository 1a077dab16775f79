// Leaves the page in a background tab. While it's silent, Chromium wakes it only once a minute.
import test_tabs { BrowserTab, css, open_tab, wait }
import ./listening { FakeSpeakers, heard, listen }
import ./speakers { Speakers }

with test_tabs, Speakers = FakeSpeakers {}

fn toggle_both(tab: BrowserTab) {
  for name in ["Steady", "Drifting"] { tab.click("Mute {name}") }
}

fn bar(tab: BrowserTab) -> Text { tab.texts(css(".play, .readout > *")).join(", ") }

test "a silent piece comes to its end in the background" {
  tab = open_tab("/#end_1425_nnnn_dusk_gentle_120_3")
  if each(true, false) { toggle_both(tab) } else { tab.type("Volume", "0") }
  tab.click("Play")
  tab.hide()
  for _ in 0..3 {
    Speakers.slept += 59.8
    wait(200ms)
  }

  tab.show()
  listen(50ms)
  expect bar(tab) == "Play, Locked in unison, Loop 1 of 2"
}

// The first note is at 0.05 s on the speakers' clock.
test "a silent piece is where it would have been when the listener comes back" {
  tab = open_tab("/#1425_nnnn_dusk_brisk_120_3")
  toggle_both(tab)
  tab.click("Play")
  tab.hide()
  for _ in 0..3 {
    Speakers.slept += 59.8
    wait(200ms)
  }

  Speakers.slept += 28.55
  tab.show()
  listen(50ms)
  expect bar(tab) == "Pause, Locked 1 step apart, Loop 1 of 2"
  listen(650ms)
  expect Speakers.notes.is_empty() and Speakers.hums.is_empty()
  toggle_both(tab)
  expect heard(Speakers.notes, :steady, start: 0.05)[0] == "C5 at 209.500"
  expect heard(Speakers.notes, :drifting, start: 0.05)[0] == "D4 at 209.500"
}
