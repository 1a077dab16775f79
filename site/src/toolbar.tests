import test_tabs { BrowserTab, css, open_tab }
import ./helpers/editing { choose_new_piece }
import ./helpers/fake_speakers { FakeSpeakers, listen }
import ./helpers/readings { drawn }
import ./speakers { Speakers }

with test_tabs, Speakers = FakeSpeakers {}

test "an empty grid says what to do, and Undo brings back the notes and the choices" {
  tab = open_tab("/")
  expect tab.is_disabled("Undo") and tab.is_disabled("Redo")
  choose_new_piece(tab, "Empty grid")
  choose_new_piece(tab, "Empty grid")
  expect tab.is_visible("12 alignments, 1 combined pattern")
  expect tab.is_visible("Place a few notes, and their tunes will show here.")
  tab.click("Undo")
  expect drawn(tab, ".editor .roll .steady", 12) == "1461.8416.74"
  expect tab.texts(css(".mark.lingers")) == ["1", "2", "5", "6", "9"]
  tab.click("Redo")
  expect drawn(tab, ".editor .roll .steady", 12) == "............"
}

test "one Undo takes back a whole drag of a slider, and no more" {
  tab = open_tab("/")
  tab.type("Linger for", "9")
  for tempo in ["310", "320", "330"] { tab.type("Tempo", tempo) }
  tab.click("Undo")
  expect (tab.value("Tempo"), tab.value("Linger for")) == ("300", "9")
  tab.type("Tempo", "200")
  tab.click("Undo")
  expect (tab.value("Tempo"), tab.value("Linger for")) == ("300", "9")
}

test "a preset that's chosen in mid-play takes over from unison" {
  tab = open_tab("/")
  tab.click("Listen at 9 ahead")
  listen(100ms)
  choose_new_piece(tab, "Seven pylons")
  listen(300ms)
  expect tab.is_visible("Locked in unison") and tab.is_visible("Pause")
  expect drawn(tab, ".editor .roll .drifting", 7) == "13.5174"
  drifting = Speakers.notes.filter(note => note.voice == :drifting and note.start > 0.1)
  expect drifting[..4].map(note => note.hertz.to_fixed(0)) == ["294", "349", "466", "294"]
}

test "each surprise is a new piece, with tunes already chosen" {
  tab = open_tab("/")
  choose_new_piece(tab, "Surprise me")
  first = tab.attribute(css(".steady .outline"), "points")
  choose_new_piece(tab, "Surprise me")
  expect tab.attribute(css(".steady .outline"), "points") != first
  expect tab.count(css(".mark.rings")) > 0
}

// Presses a knob with the pointer, and takes it through `values`.
fn turn(tab: BrowserTab, knob: Str, values: [Text]) {
  tab.hover(knob)
  tab.pointer_down()
  for value in values { tab.type(knob, value) }
  tab.pointer_up()
}

test "Undo brings back the tempo that an earlier drag chose" {
  tab = open_tab("/")
  turn(tab, "Tempo", ["350", "400"])
  turn(tab, "Tempo", ["250", "200"])
  tab.click("Undo")
  expect tab.value("Tempo") == "400"
}

const turns: List<(Text, List<Text>)> = [
  ("Scale", ["Rain"]), ("Scale", ["Copper"]), ("Drift", ["Brisk"]), ("Drift", ["Glacial"]),
  ("Tempo", ["310", "320"]), ("Tempo", ["130", "120"]), ("Linger for", ["5", "6"]),
  ("Linger for", ["15", "16"]),
]

fn knob_values(tab: BrowserTab) -> List<Text> {
  ["Scale", "Drift", "Tempo", "Linger for"].map(knob => tab.value(knob))
}

test "each press of any knob is exactly one step to undo" {
  set_time_limit(120s)
  tab = open_tab("/")
  var before = List<List<Text>>()
  for (knob, values) in turns {
    before.push(knob_values(tab))
    turn(tab, knob, values)
  }

  for values in reverse before {
    tab.click("Undo")
    expect knob_values(tab) == values
  }

  expect tab.is_disabled("Undo")
}
