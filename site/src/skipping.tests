// Skips alignments on the page. The first note is at 0.05 s.
import test_tabs { css, open_tab }
import ./helpers/fake_speakers { FakeSpeakers, listen, played }
import ./helpers/opening { start_playing }
import ./helpers/readings { readout }
import ./speakers { Speakers }

with test_tabs, Speakers = FakeSpeakers {}

test "a slip passes the skipped alignments at one pace, in the usual time" {
  set_time_limit(120s)
  tab = open_tab("/")
  tab.set_frame_rate(1)
  for lead in [3, 4, 7, 8, 10, 11] { tab.click("Skip at {lead} ahead") }
  expect tab.texts(css(".lap")) == ["1:50"] and tab.is_visible("12 alignments, 7 combined patterns")
  tab.click("Play")
  listen(43s, slice: 500ms)
  expect readout(tab) == "Locked 2 steps apart: Loop 4 of 4"
  listen(2s, slice: 500ms)
  expect readout(tab) == "Slipping toward 5 ahead: Running 6.3% fast"
  expect tab.is_visible("Coming at 5 ahead") and Speakers.last_hum_speed() == 51.0 / 48.0
  listen(10s, slice: 500ms)
  expect readout(tab) == "Locked 5 steps apart: Loop 1 of 4"
  expect played(Speakers.notes, :steady, 52.85) == "1461.8416.74"
  expect played(Speakers.notes, :drifting, 52.85) == "8416.741461."

  // The drifting generator takes 51 steps from the pattern's third, and 9 of them are rests.
  slip = Speakers.notes.filter(note => 43.24 < note.start < 52.84)
  expect slip.count(note => note.voice == :steady) == 40 and slip.all(note => note.voice != :bell)
  due = List.filled_by(51, nth => nth).filter(nth => "1461.8416.74"[(2 + nth) % 12] != '.')
  expect slip.filter(note => note.voice == :drifting).map(note => note.start.to_fixed(4))
    == due.map(nth => (43.25 + 9.6 * F64(nth) / 51.0).to_fixed(4))
}

test "the needle passes the skipped marks at the slip's pace"
    with Speakers = FakeSpeakers { clock_stops_at: 10.05 } {
  tab = start_playing(line: "1425_nn-n-n_dusk_brisk_120_3")
  listen(12s, slice: 500ms)

  // That's halfway through a slip of three quarter turns.
  expect tab.attribute(css(".needle"), "transform") == "rotate(135)"
}

test "a skipped alignment shows it, and keeps its group, its Linger and its tune" {
  tab = open_tab("/")
  tab.click("Skip at 5 ahead")
  expect tab.texts(css("article.skipped h3")) == ["5 ahead"]
  expect tab.texts(css(".mark.skipped")) == ["5"]
  expect tab.attribute(css(".mark.skipped"), "data-tip") == "5 ahead: skipped"
  expect tab.texts(css(".group:nth-child(6) h3")) == ["5 ahead", "7 ahead"]
  expect tab.is_checked("Linger at 5 ahead")
  expect tab.texts(css("#alignment-5 .tune[aria-pressed='true']")) == ["Doubled"]

  // Neither unison's card nor its tunes beside the grid have the tick.
  expect tab.count(css(".skip")) == 11 and tab.count(css("#alignment-0 .skip")) == 0
}

test "a lock that's skipped late plays as usual" {
  tab = start_playing(frame_rate: 2, at: 5)
  tab.click(css(".spotlight .skip input"))
  expect tab.is_checked(css("#alignment-5 .skip input"))
  listen(8s, slice: 200ms)
  expect readout(tab) == "Locked 5 steps apart: Loop 4 of 4"
  expect played(Speakers.notes, :bell, 4.85) == ".4....41...."
}
