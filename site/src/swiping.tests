// Swipes, taps and drags on a phone.
import test_tabs { BrowserTab, css, open_tab }
import ./helpers/fake_speakers { FakeSpeakers }
import ./helpers/opening { open_phone }
import ./helpers/readings { grid_notes, saved_line }
import ./speakers { Speakers }

with test_tabs, Speakers = FakeSpeakers {}

const plain_link = "/#1425_nnnn_dusk_brisk_120_3"

// Puts a finger down `part` of the way along a control, and takes it to each of `path` in turn.
// Those count in pixels from that point of the control. Returns how far the page has scrolled.
fn slide(tab: BrowserTab, control: Str, part: F64, path: [(F64, F64)]) -> F64 {
  box = tab.bounding_box(control)
  (x, y) = (box.width * part, box.height / 2.0)
  tab.finger_down(control, x, y)
  top = tab.bounding_box(css("h1")).y
  for (right, down) in path { tab.finger_move(control, x + right, y + down) }
  top - tab.bounding_box(css("h1")).y
}

fn swipe_up(tab: BrowserTab, control: Str, part: F64) {
  expect slide(tab, control, part, [(0.0, -170.0)]) > 100.0
  tab.finger_up()
}

test "a swipe from Tempo leaves someone's link alone, and a drag along it makes the piece mine" {
  set_time_limit(120s)
  tab = open_phone(390, 800)
  tab.click("G5 on step 1")
  tab.visit(plain_link)
  swipe_up(tab, "Tempo", 0.85)
  expect tab.value("Tempo") == "120" and tab.address() == plain_link
  other = open_tab("/")
  expect grid_notes(other, 12) == "8461.8416.74"

  // The piece follows the finger, without waiting for it to lift.
  _ = slide(tab, "Tempo", 0.3, [(260.0, 0.0)])
  expect tab.is_visible("480 steps a minute")
  tab.finger_up()
  expect tab.value("Tempo") == "480"
  expect saved_line(tab) == "1425_nnnn_dusk_brisk_480_3"
  tab.click("Undo")
  expect tab.value("Tempo") == "120"
}

test "swipes from Linger for and the volume leave them and Redo alone, and a tap still sets one" {
  set_time_limit(120s)
  tab = open_phone(390, 800)
  for label in ["G5 on step 1", "Undo"] { tab.click(label) }
  swipe_up(tab, "Linger for", 0.85)
  tab.hover(css("h1"))
  swipe_up(tab, "Volume", 0.2)
  expect (tab.value("Linger for"), tab.value("Volume")) == ("4", "80") and tab.is_disabled("Undo")
  tab.click("Redo")
  expect grid_notes(tab, 12) == "8461.8416.74"

  _ = slide(tab, "Linger for", 0.99, [])
  tab.finger_up()
  expect tab.value("Linger for") == "16" and tab.is_visible("16 loops")
}

// All that the listener could lose, and what every control reads.
fn everything(tab: BrowserTab) -> List<Text> {
  saved = ["piece", "history"].map(key => tab.stored(:local, key) else "nothing")
  saved + [tab.screen(), "{Speakers.volume}", "{Speakers.notes.size}"]
}

// A thumb wobbles, seldom goes straight, and may turn once the page is moving.
const swipes: List<(F64, List<(F64, F64)>)> = [
  (0.1, [(0.0, -60.0)]),
  (0.5, [(-9.0, 0.0), (-9.0, -60.0)]),
  (0.9, [(-50.0, -60.0)]),
  (0.8, [(0.0, -40.0), (-45.0, -20.0)]),
]

test "wherever a swipe that scrolls the page begins, it leaves everything as it was" {
  set_time_limit(240s)
  (part, path) = swipes[each(0..swipes.size)]

  // A piece is saved, Undo and Redo both have steps, and a link is open that shows every control.
  tab = open_phone(390, 800)
  for label in ["G5 on step 1", "G5 on step 2", "Undo"] { tab.click(label) }
  tab.visit("/#1425_nHnn_dusk_brisk_300_9")
  before = everything(tab)
  controls = [
    "[aria-label='Tempo']", "[aria-label='Linger for']", "[aria-label='Volume']", ".play", ".hold",
    ".steady .mute", "#cell-1-3", ".ending select", ".spotlight .high", ".spotlight .linger",
    "#alignment-1 .listen", "#alignment-1 .skip", "#alignment-1 select",
  ]

  expect tab.count(css("[type='range']")) == 3
  for control in controls {
    tab.hover(css("h1"))
    expect slide(tab, css(control), part, path) > 10.0
    tab.finger_up()
    expect everything(tab) == before
  }
}

test "after a swipe, the keys, the mouse and a short drag still set a slider" {
  set_time_limit(120s)
  tab = open_phone(390, 800)
  swipe_up(tab, "Tempo", 0.85)
  tab.press_in("Tempo", "right")
  expect tab.is_visible("310 steps a minute")

  swipe_up(tab, "Tempo", 0.85)
  tab.point_at("Tempo", 2.0, 5.0)
  tab.pointer_down()
  expect tab.is_visible("120 steps a minute")
  tab.pointer_up()

  _ = slide(tab, "Tempo", 0.5, [(18.0, 0.0)])
  tab.finger_up()
  expect tab.value("Tempo") == "320"
  tab.click("Undo")
  expect tab.is_visible("120 steps a minute")
}
