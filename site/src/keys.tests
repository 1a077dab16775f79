import test_tabs { BrowserTab, css, open_tab }
import ./helpers/fake_speakers { FakeSpeakers, listen }
import ./speakers { Speakers }

with test_tabs, Speakers = FakeSpeakers {}

test "P, H and R work on the Scale list, and leave its choice alone" {
  set_time_limit(120s)
  tab = open_tab("/")
  tab.click("Listen at 1 ahead")
  tab.click("Pause")
  tab.type("Scale", "Daylight")
  tab.press("p")
  expect tab.texts(css(".play")) == ["Pause"]
  tab.press("h")
  expect tab.texts(css(".readout > *")) == ["Locked 1 step apart", "Held until you let go"]
  tab.press("r")
  expect tab.texts(css(".readout > *")) == ["Locked in unison", "Held until you let go"]
  expect tab.value("Scale") == "daylight" and tab.is_focused("Scale")

  tab.press("ctrl+z")
  expect tab.value("Scale") == "dusk" and tab.is_disabled("Undo")
  tab.press("ctrl+shift+z")
  expect tab.value("Scale") == "daylight"
}

test "P works on the Drift list, and the arrow keys still choose from it" {
  set_time_limit(120s)
  tab = open_tab("/")
  tab.type("Drift", "Glacial")
  tab.press("p")
  expect tab.texts(css(".play")) == ["Pause"]
  tab.press("p")
  expect tab.texts(css(".play")) == ["Play"]
  tab.press("up")
  expect tab.value("Drift") == "gentle" and tab.is_focused("Drift")
}

// The key repeats too, since the browser would act on a repeat that the page let through.
fn press_long(tab: BrowserTab, key: Str) {
  tab.key_down(key)
  tab.key_repeat(key)
  tab.key_up(key)
}

fn report(tab: BrowserTab) -> Text {
  "On {tab.name_of(css(":focus"))}: {tab.texts(css(".play, .readout span")).join(", ")}"
}

test "wherever the Tab key can go, P, H and R do their jobs and never change the piece" {
  set_time_limit(240s)

  // A loop takes half a second. Any change to a link's piece takes it out of the address.
  link = "/#18.5_lHdl_dusk_gentle_480_3"
  tab = open_tab(link)
  tab.set_frame_rate(1)
  var visited = List<Text>()
  while visited.last() != "Doubled tune at 2 ahead" {
    tab.press("tab")
    control = tab.name_of(css(":focus"))
    visited.push(control)

    press_long(tab, "p")
    listen(700ms, slice: 350ms)
    press_long(tab, "p")
    expect report(tab) == "On {control}: Play, Loop 2 of 2"
    press_long(tab, "h")
    expect report(tab) == "On {control}: Play, Held until you let go"
    press_long(tab, "h")
    press_long(tab, "r")
    expect report(tab) == "On {control}: Play, Loop 1 of 2" and tab.address() == link
  }

  expect visited.size == tab.count(css(":is(button, input, select):enabled:not([tabindex='-1'])"))
}
