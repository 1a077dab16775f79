import test_tabs { css, open_tab }
import ./helpers/fake_speakers { FakeSpeakers }
import ./speakers { Speakers }

with test_tabs, Speakers = FakeSpeakers {}

test "the scale and the tempo change what's played" {
  tab = open_tab("/")
  tab.type("Scale", "Daylight")
  tab.type("Tempo", "120")
  tab.click("F♯4 on step 2")
  expect Speakers.notes[0].hertz.to_fixed(1) == "370.0"
  tab.click("Play")
  steady = Speakers.notes.filter(note => note.voice == :steady)
  expect steady.map(note => "{note.hertz.to_fixed(0)} Hz at {note.start.to_fixed(2)}")
    == ["294 Hz at 0.05", "370 Hz at 0.55", "587 Hz at 1.05"]
  expect tab.is_visible("120 steps a minute")
}

test "the length of a lap follows the settings" {
  tab = open_tab("/")
  expect tab.texts(css(".lap")) == ["3:17"]
  tab.type("Drift", "Brisk")
  tab.type("Linger for", "10")

  // That's 5 × 10 + 7 × 2 + 12 × 2 loops, of 2.4 s each.
  expect tab.texts(css(".lap")) == ["3:31"]
  tab.type("Tempo", "150")
  expect tab.texts(css(".lap")) == ["7:02"]
}
