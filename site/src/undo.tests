// Undo and Redo, first by hand and then in drawn sessions.
import random
import test_tabs { BrowserTab, css, open_blank_tab, open_tab }
import ./helpers/editing { choose_new_piece }
import ./helpers/fake_speakers { FakeSpeakers }
import ./helpers/plain_history { Move, Work }
import ./helpers/readings { grid_notes, saved_line }
import ./notation
import ./piece { Piece }
import ./presets { Preset }
import ./speakers { Speakers }
import ./wording

with test_tabs, Speakers = FakeSpeakers {}

test "an empty grid says what to do, and Undo brings back the notes and the choices" {
  tab = open_tab("/")
  expect tab.is_disabled("Undo") and tab.is_disabled("Redo")
  choose_new_piece(tab, "Empty grid")
  choose_new_piece(tab, "Empty grid")
  expect tab.is_visible("12 alignments, 1 combined pattern")
  expect tab.is_visible("Place a few notes, and their tunes will show here.")
  tab.click("Undo")
  expect grid_notes(tab, 12) == "1461.8416.74"
  expect tab.texts(css(".mark.lingers")) == ["1", "2", "5", "6", "9"]
  tab.click("Redo")
  expect grid_notes(tab, 12) == "............"
}

test "one Undo takes back a whole drag of a slider, and no more" {
  tab = open_tab("/")
  tab.type("Linger for", "9")
  for tempo in ["310", "320", "330"] { tab.type("Tempo", tempo) }
  tab.click("Undo")
  expect (tab.value("Tempo"), tab.value("Linger for")) == ("300", "9")
  tab.type("Tempo", "200")
  tab.click("Undo")
  expect (tab.value("Tempo"), tab.value("Linger for")) == ("300", "9")
}

// Presses a knob with the pointer, and takes it through `values`.
fn turn(tab: BrowserTab, knob: Str, values: [Text]) {
  tab.hover(knob)
  tab.pointer_down()
  for value in values { tab.type(knob, value) }
  tab.pointer_up()
}

test "Undo brings back the tempo that an earlier drag chose" {
  tab = open_tab("/")
  turn(tab, "Tempo", ["350", "400"])
  turn(tab, "Tempo", ["250", "200"])
  tab.click("Undo")
  expect tab.value("Tempo") == "400"
}

const turns: List<(Text, List<Text>)> = [
  ("Scale", ["Rain"]), ("Scale", ["Copper"]), ("Drift", ["Brisk"]), ("Drift", ["Glacial"]),
  ("Tempo", ["310", "320"]), ("Tempo", ["130", "120"]), ("Linger for", ["5", "6"]),
  ("Linger for", ["15", "16"]),
]

fn knob_values(tab: BrowserTab) -> List<Text> {
  ["Scale", "Drift", "Tempo", "Linger for"].map(knob => tab.value(knob))
}

test "each press of any knob is exactly one step to undo" {
  set_time_limit(120s)
  tab = open_tab("/")
  var before = List<List<Text>>()
  for (knob, values) in turns {
    before.push(knob_values(tab))
    turn(tab, knob, values)
  }

  for values in reverse before {
    tab.click("Undo")
    expect knob_values(tab) == values
  }

  expect tab.is_disabled("Undo")
}

test "choices by keyboard are one step to undo on Scale, and one each on Ending" {
  set_time_limit(120s)
  tab = open_tab("/")
  for key in ["down", "down"] { tab.press_in("Scale", key) }
  expect tab.value("Scale") == "rain"
  for key in ["down", "up"] { tab.press_in("Ending", key) }
  for due in ["rain, end_at_unison", "rain, go_round", "dusk, go_round"] {
    tab.click("Undo")
    expect "{tab.value("Scale")}, {tab.value("Ending")}" == due
  }

  expect tab.is_disabled("Undo")
}

const friends_link = "/#14.8_nHnn_dusk_brisk_200_5"

type Detour = try_a_links_tune | undo_a_second_link | hear_a_preset

test "the listener can get their piece back on their next visit, after hearing another" {
  tab = open_tab("/")
  tab.click("F4 on step 5")
  match each(Detour.try_a_links_tune, Detour.undo_a_second_link, Detour.hear_a_preset) {
    :try_a_links_tune => {
      tab.visit(friends_link)
      tab.click(css(".spotlight .high"))
    }
    :undo_a_second_link => {
      tab.visit(friends_link)
      tab.visit("/#2222_nnnn_dusk_brisk_200_5")
      tab.click("Undo")
    }
    :hear_a_preset => for label in ["New piece", "Millrace"] { tab.click(label) }
  }

  tab.close()
  later = open_tab("/")
  while not later.is_visible("12 steps") and later.is_enabled("Undo") { later.click("Undo") }
  expect later.texts(css(".length")) == ["12 steps"] and grid_notes(later, 12) == "146128416.74"
}

test "changes add up, and can be undone, while nothing can be saved" {
  tab = open_tab("/")
  tab.set_storage_full(true)
  for label in ["F4 on step 5", "F4 on step 1", "F4 on step 2", "Undo"] { tab.click(label) }
  expect grid_notes(tab, 12) == "246128416.74"
}

test "a tab that slept through another's change doesn't erase it" {
  tab = open_tab("/")
  tab.click("F4 on step 5")
  tab.store(:local, "piece", `"14.8_nHnn_dusk_brisk_200_5"`, is_heard: false)
  for label in each("F4 on step 3,Undo,Undo", "Undo,Redo").split(',') { tab.click(label) }
  expect grid_notes(tab, 4) == "14.8"
}

test "a saved piece opens, and a change can be undone, whatever steps were saved with it" {
  full = List.filled(1000, `"136.71.63.87.1.6_nnLnnHnnDnnnHnnn_copper_gentle_340_4"`).join(",")
  tab = open_blank_tab()
  tab.store(:local, "piece", `"14.8_nHnn_dusk_brisk_200_5"`)
  steps: List<Text?> = [none, "[[[", `{"earlier":[` + full + "]}"]
  tab.store(:local, "history", steps[each(0..3)])
  tab.visit("/")
  tab.click("F4 on step 3")
  tab.reload()
  tab.click("Undo")
  expect grid_notes(tab, 4) == "14.8"
}

const their_link = "/#8888_nnnn_rain_brisk_200_3"

fn expect_theirs(tab: BrowserTab) {
  expect grid_notes(tab, 4) == "8888"
    and tab.value("Tempo") == "200"
    and tab.address() == their_link
}

fn expect_mine(tab: BrowserTab, pattern: Str) {
  expect grid_notes(tab, 12) == pattern and tab.address() == "/"
}

test "comparing someone's piece with mine by Undo and Redo doesn't save theirs, until I change it" {
  set_time_limit(120s)
  tab = open_tab("/")
  tab.click("G5 on step 1")
  tab.visit(their_link)
  tab.click("Undo")
  expect_mine(tab, "8461.8416.74")
  if each(false, true) { tab.reload() }
  tab.click("Redo")
  expect_theirs(tab)
  expect_mine(open_tab("/"), "8461.8416.74")
  tab.click(css("#cell-1-0"))
  expect grid_notes(open_tab("/"), 4) == "8188"
}

test "Undo and Redo pass through someone's piece, and the last of mine that was shown stays saved" {
  set_time_limit(120s)
  (tab, other) = (open_tab("/"), open_tab("/"))
  for label in ["G5 on step 1", "G5 on step 2", "Undo"] { tab.click(label) }
  tab.visit(their_link)
  reloads = each(false, true)
  (one, both) = ("8461.8416.74", "8861.8416.74")
  for (label, is_theirs, saved) in [
    ("Undo", false, one),
    ("Redo", true, one),
    ("Redo", false, both),
    ("Undo", true, both),
    ("Undo", false, one),
  ] {
    tab.click(label)
    if reloads { tab.reload() }
    if is_theirs { expect_theirs(tab) } else { expect_mine(tab, saved) }
    expect_mine(other, saved)
  }
}

test "changing a link's piece that Undo brought back doesn't lose the piece that was saved" {
  set_time_limit(120s)
  tab = open_tab(their_link)
  for label in ["New piece", "Seven pylons", "Undo"] { tab.click(label) }
  expect_theirs(tab)
  tab.click(css("#cell-1-0"))

  // Now that it has been changed, it's mine.
  tab.click("Undo")
  expect tab.address() == "/" and grid_notes(open_tab("/"), 4) == "8888"
  tab.click("Undo")
  expect grid_notes(tab, 7) == "13.5174"
}

test "a link that New piece has replaced comes back as a link, and is never saved" {
  set_time_limit(120s)
  (mine, millrace) =
    ("8461.8416.74_nLHnnDHnnLnn_dusk_gentle_300_4", "1536.538_nnHnDLnn_daylight_gentle_380_6")
  tab = open_tab("/")
  tab.click("G5 on step 1")
  tab.visit(their_link)
  choose_new_piece(tab, "Millrace")
  tab.click("Undo")
  expect_theirs(tab)
  expect saved_line(tab) == millrace
  tab.click("Undo")
  expect_mine(tab, "8461.8416.74")
  expect saved_line(tab) == mine
  tab.click("Redo")
  expect_theirs(tab)
  expect saved_line(tab) == mine
  tab.click("Redo")
  expect grid_notes(tab, 8) == "1536.538" and saved_line(tab) == millrace
}

test "a link to my own piece is no step to undo" {
  tab = open_tab("/")
  for label in ["G5 on step 1", "Copy link"] { tab.click(label) }
  expect tab.address() == "/#8461.8416.74_nLHnnDHnnLnn_dusk_gentle_300_4"
  tab.reload()
  tab.click("Undo")
  expect_mine(tab, "1461.8416.74")
  expect tab.is_disabled("Undo")
}

test "a tab keeps its link through another's change, and Undo there leads to that change" {
  (visitor, tab) = (open_tab(their_link), open_tab("/"))
  tab.click("G5 on step 1")
  expect_theirs(visitor)
  visitor.click("Undo")
  expect_mine(visitor, "8461.8416.74")
  visitor.click("Undo")
  for either in [visitor, tab] { expect_mine(either, "1461.8416.74") }
}

test "steps that were saved before links were marked still come back, in both directions" {
  tab = open_blank_tab()
  lines = ["1111", "2222", "3333", "4444"].map(pattern => "\"{pattern}_nnnn_dusk_brisk_200_5\"")
  tab.store(:local, "piece", lines[1])
  tab.store(:local, "history", "\{\"earlier\":[{lines[0]}],\"undone\":[{lines[3]},{lines[2]}]}")
  tab.visit("/")
  for (label, at) in [("Undo", 0), ("Redo", 1), ("Redo", 2), ("Redo", 3)] {
    tab.click(label)
    expect tab.stored(:local, "piece") == lines[at] and grid_notes(tab, 4) == "{at + 1}".repeat(4)
  }
}

const links: List<Text> = ["14.8_nHnn_dusk_brisk_200_5", "22.31_Lnnnd_rain_gentle_300_4"]

// Each move comes with the tab that it's made in. Loading a page is slow, so the test has a few
// long sessions from seeds, in place of the 200 that a parameter would give it.
fn drawn_moves(seed: u32) -> List<(Int, Move)> {
  var dice = random.new(seed), moves = List<(Int, Move)>()
  for _ in 0..40 {
    choices: List<Move> = [
      :change(:note(dice.below(16), dice.below(8))),
      :change(:linger(dice.below(16))),
      :change(:skip(dice.below(16))),
      :change(:lengthen),
      :change(:shorten),
      :change(:preset(Preset.all[dice.below(Preset.all.size)])),
      :undo,
      :undo,
      :redo,
      :reload,
      :copy_link,
      :open_link(links[0]),
      :open_link(links[1]),
      :peek_at(links[dice.below(2)]),
    ]

    moves.push((dice.below(2), choices[dice.below(choices.size)]))
  }

  moves
}

fn expect_shown(tab: BrowserTab, due: Piece) {
  // The doubled tune in unison is the whole pattern, and is far quicker to read than the grid.
  expect tab.attribute(css("#alignment-0 .doubled"), "aria-description")
    == wording.spell(due.pattern, due.settings.scale)
  lingering = List.filled_by(due.stops.size, lead => lead).filter(lead => due.stops[lead].lingers)
  expect tab.texts(css(".mark.lingers")) == lingering.map(lead => "{lead}")
  skipped = List.filled_by(due.stops.size, lead => lead).filter(lead => due.stops[lead].is_skipped)
  expect tab.texts(css(".mark.skipped")) == skipped.map(lead => "{lead}")
}

fn try_session(moves: [(Int, Move)]) {
  tabs = [open_tab("/"), open_tab("/")]
  var work = Work {}, unchanged = Set.of(links)
  at_first = notation.write(work.saved())
  for (side, move) in moves {
    before = work.shown(side)
    work.make(move, tabs[side], side)
    for either, tab in tabs { expect_shown(tab, work.shown(either)) }
    stored = saved_line(tabs[side]) else at_first
    expect stored == notation.write(work.saved())
    if work.linked[side] is some(piece) {
      expect tabs[side].address() == "/#{notation.write(piece)}"
    }

    // Whatever the model says, a link's piece is never saved until the listener has changed it.
    if move is :change(how) and how is not :preset(_) and work.shown(side) != before {
      _ = unchanged.swap_remove(notation.write(before))
    }

    expect not unchanged.has(stored)
  }

  for tab in tabs { tab.close() }
  later = open_tab("/")
  var mine = work.saved()
  for at in reverse 0..=work.at {
    version = work.pieces[at]
    if not version.is_theirs { mine = version.piece }
    expect_shown(later, version.piece)
    expect (saved_line(later) else at_first) == notation.write(mine)
    expect later.is_enabled("Undo") == (at > 0)
    if at > 0 { later.click("Undo") }
  }
}

test "every tab has every change, and a later visit can undo them all" {
  set_time_limit(240s)
  try_session(drawn_moves(u32(each(0..8))))
}

// The moves above change a link's piece too soon to go back and forth over it much.
fn drawn_comparisons(seed: u32) -> List<(Int, Move)> {
  var dice = random.new(seed), moves: List<(Int, Move)> = [(0, :change(:preset(:seven_pylons)))]
  for _ in 0..50 {
    link = links[dice.below(2)]
    seldom: List<Move> = [:change(:linger(0)), :change(:preset(:millrace)), :reload, :peek_at(link)]
    choices: List<Move> = [:undo, :undo, :redo, :redo, :open_link(link), seldom[dice.below(4)]]
    moves.push((dice.below(4) / 3, choices[dice.below(choices.size)]))
  }

  moves
}

test "however links are compared and replaced, in either tab, only the listener's own are saved" {
  set_time_limit(240s)
  try_session(drawn_comparisons(u32(each(0..8))))
}
