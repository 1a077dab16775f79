// Measures the bar that has Play, Hold, Restart and the volume.
import test_tabs { BrowserTab, css }
import ./helpers/fake_speakers { FakeSpeakers, listen }
import ./helpers/opening { open_phone }
import ./speakers { Speakers }

with test_tabs, Speakers = FakeSpeakers {}

// Where each control is, from the top left of the page.
fn places(tab: BrowserTab) -> List<Text> {
  top = tab.bounding_box(css(".hall")).y
  tab.bounding_boxes(css(".transport :is(button, input)")).map(box => {
    [box.x, box.y - top, box.width, box.height].map(length => length.to_fixed(1)).join(" ")
  })
}

fn tap_volume(tab: BrowserTab, part: F64) -> Int {
  box = tab.bounding_box("Volume")
  tab.finger_down("Volume", 1.0 + (box.width - 2.0) * part, box.height / 2.0)
  tab.finger_up()
  (Speakers.volume * 100.0).round().to_int() else panic("the volume isn't a number")
}

test "a narrow phone can set the volume, and the bar keeps still through a lock, a slip and a Hold" {
  set_time_limit(120s)
  tab = open_phone(each(320, 344, 360), 700, address: "/#18.5_lHdl_dusk_brisk_480_3")
  tab.set_frame_rate(1)
  expect tab.bounding_box("Volume").width >= 60.0
  paused = places(tab)
  tab.tap("Play")
  expect tap_volume(tab, 0.0) == 0
    and 47 <= tap_volume(tab, 0.5) <= 53
    and tap_volume(tab, 1.0) == 100
  expect places(tab) == paused
  listen(2500ms, slice: 500ms)
  expect tab.is_visible("Slipping toward 1 ahead") and places(tab) == paused
  tab.tap("Hold next lock")
  listen(3s, slice: 500ms)
  expect tab.is_visible("Held until you let go") and places(tab) == paused
  expect not tab.overflows_horizontally(css("html, .transport"))
}

// The bar's layout at every width that's tried, which is closest together among phones.
fn layouts(tab: BrowserTab) -> List<Text> {
  (
    List.filled_by(14, nth => 320 + 9 * nth) + List.filled_by(18, nth => 450 + 25 * nth) + [1280]
  ).map(width => {
    tab.resize(width, 900)
    expect not tab.overflows_horizontally(css("html, .transport, .transport button, .readout > *"))
    expect tab.bounding_box("Volume").width >= 60.0
    expect tab.bounding_boxes(css(".transport button")).all(box => box.width >= 40.0)
    "At {width} px: {places(tab).join(", ")}"
  })
}

test "at every width, each of the bar's controls has room, and the longest words don't move it" {
  set_time_limit(360s)
  tab = open_phone(320, 700, address: "/#136.71.63.87.1.6_nnnnnnnnnnnnnnnn_copper_gentle_480_4")
  tab.set_frame_rate(1)
  paused = layouts(tab)
  tab.click("Listen at 14 ahead")
  tab.hover(css("h1"))
  listen(5500ms, slice: 500ms)
  expect tab.is_visible("Slipping toward 15 ahead")
  for i, layout in layouts(tab) { expect layout == paused[i] }
  tab.press("h")
  listen(6s, slice: 750ms)
  expect tab.texts(css(".readout > *")) == ["Locked 15 steps apart", "Held until you let go"]
  for i, layout in layouts(tab) { expect layout == paused[i] }
}
