import test_tabs { css, open_tab }
import ./helpers/editing { choose_new_piece }
import ./helpers/fake_speakers { FakeSpeakers, listen, played }
import ./helpers/opening { start_playing }
import ./helpers/readings { saved_line }
import ./score { Voice }

with test_tabs, Speakers = FakeSpeakers {}

test "the example in README.md runs as it's shown" {
  set_time_limit(120s)
  tab = open_tab("/")
  tab.set_frame_rate(2)
  choose_new_piece(tab, "Empty grid")
  for _ in 0..8 { tab.click("Remove a step") }
  expect tab.is_visible("4 steps")
  for step, note in ["D4", "A4", "F4", "C5"] { tab.click("{note} on step {step + 1}") }

  for target in ["Hold this lock", css("#alignment-1 .high"), "Listen at 1 ahead"] {
    tab.click(target)
  }

  listen(3s, slice: 500ms)
  expect tab.is_visible("Locked 1 step apart") and tab.is_visible("The bell plays A4 A4 C5 C5.")
  expect Voice.all.map(voice => played(Speakers.notes, voice, 0.05))
    == ["1425", "4251", "4455"].map(notes => notes.repeat(3))

  tab.click("Hold this lock")
  listen(2s, slice: 500ms)
  expect tab.is_visible("Slipping toward 2 ahead")

  tab.click("Copy link")
  expect tab.address() == "/#1425_nhnn_dusk_gentle_300_4"
  expect saved_line(tab) == "1425_nhnn_dusk_gentle_300_4"
}

test "the keys do what the guide says" {
  tab = open_tab("/")
  tab.click("How it works")
  expect tab.has_text(css("dialog"), "Play or pause")
  tab.click("Close")

  tab.click("Listen at 3 ahead")
  for key in ["r", "h", "p"] { tab.press(key) }
  expect tab.texts(css(".readout > *")) == ["Locked in unison", "Held until you let go"]
  expect tab.is_visible("Play")

  tab.click("Add a step")
  tab.press("ctrl+z")
  expect tab.is_visible("12 steps")
  tab.press("ctrl+shift+z")
  expect tab.is_visible("13 steps")
}

test "the guide says what Mute is for" {
  tab = open_tab("/")
  tab.click("How it works")
  expect tab.has_text(css("dialog"), "mute one and then the other")
}

test "holding P down starts the machines just once" {
  tab = open_tab("/")
  tab.key_down("p")
  tab.key_repeat("p")
  expect tab.is_visible("Pause")
}

test "the longest pattern fits a phone and a tablet, and Play stays in reach" {
  set_time_limit(120s)
  tab = open_tab("/#136.71.63.87.1.6_nnLnnHnnDnnnHnnn_copper_gentle_340_4")
  tab.resize(each(320, 600, 1000), 700)
  expect not tab.overflows_horizontally(css("html, .panel"))
  tab.click("See every alignment")
  bar = tab.bounding_box(css(".transport"))
  expect 0.0 <= bar.y and bar.y + bar.height <= tab.bounding_box(css("#atlas-title")).y < 300.0
}

test "nothing that's pressed at random breaks the page" {
  set_time_limit(240s)
  tab = start_playing(frame_rate: 4)
  tab.run_random_steps(60)
  expect tab.count(css(".mark")) == tab.count(css("article"))
}
