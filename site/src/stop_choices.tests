import test_tabs { css, open_tab }
import ./helpers/fake_speakers { FakeSpeakers, listen }
import ./helpers/opening { start_playing }
import ./helpers/readings { readout }
import ./speakers { Speakers }

with test_tabs, Speakers = FakeSpeakers {}

// A loop takes 2 s, and the rest of the lap takes 60 s.
const link = "/#1425_nHnn_dusk_brisk_120_3"

test "an alignment follows Linger for until it has its own loops, and can go back to following" {
  tab = open_tab(link)
  expect tab.count(css("article select")) == 1 and tab.count(css("article option")) == 15
  tab.type("Linger for", "5")
  expect tab.texts(css(".lap")) == ["1:10"]
  tab.type("Loops at 1 ahead", "5 loops")
  tab.type("Linger for", "16")
  expect tab.texts(css(".lap")) == ["1:10"]
  expect tab.attribute(css(".mark.lingers"), "data-tip") == "1 ahead: 5 loops, with the high tune"
  tab.type("Loops at 1 ahead", "Linger for (16)")
  expect tab.texts(css(".lap")) == ["1:32"]
  tab.click("Undo")
  expect tab.value("Loops at 1 ahead") == "5"
}

test "unticking Linger gives two loops, and remembers the number" {
  tab = open_tab(link)
  tab.type("Loops at 1 ahead", "10 loops")
  tab.click("Linger at 1 ahead")
  tab.reload()
  expect tab.texts(css(".lap")) == ["1:04"] and tab.has_text(css("#alignment-1 .stay"), "2 loops")
  tab.click("Linger at 1 ahead")
  expect tab.texts(css(".lap")) == ["1:20"] and tab.value("Loops at 1 ahead") == "10"
}

test "a lock that has outstayed its new number slips at the end of the loop that it's on" {
  tab = start_playing(line: "1425_nH10nn_dusk_brisk_120_3", at: 1)
  listen(9500ms, slice: 500ms)
  expect readout(tab) == "Locked 1 step apart: Loop 5 of 10"
  tab.type(css(".spotlight select"), "4 loops")
  listen(1s, slice: 500ms)
  expect Speakers.hum_speeds.first_where(((_, speed)) => speed > 1.0)?.0 == 10.05
}
