import test_tabs { css, open_tab }
import ./helpers/editing { choose_new_piece }
import ./helpers/fake_speakers { FakeSpeakers, listen }
import ./helpers/readings { drawn }
import ./speakers { Speakers }

with test_tabs, Speakers = FakeSpeakers {}

test "a preset that's chosen in mid-play takes over from unison" {
  tab = open_tab("/")
  tab.click("Listen at 9 ahead")
  listen(100ms)
  choose_new_piece(tab, "Seven pylons")
  listen(300ms)
  expect tab.is_visible("Locked in unison") and tab.is_visible("Pause")
  expect drawn(tab, ".editor .roll .drifting", 7) == "13.5174"
  drifting = Speakers.notes.filter(note => note.voice == :drifting and note.start > 0.1)
  expect drifting[..4].map(note => note.hertz.to_fixed(0)) == ["294", "349", "466", "294"]
}

test "each surprise is a new piece, with tunes already chosen" {
  tab = open_tab("/")
  choose_new_piece(tab, "Surprise me")
  first = tab.attribute(css(".steady .outline"), "points")
  choose_new_piece(tab, "Surprise me")
  expect tab.attribute(css(".steady .outline"), "points") != first
  expect tab.count(css(".mark.rings")) > 0
}
