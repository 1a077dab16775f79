import test_tabs { css, open_tab }
import ./listening { FakeSpeakers }
import ./speakers { Speakers }

with test_tabs, Speakers = FakeSpeakers {}

test "P, H and R work on the Scale list, and leave its choice alone" {
  set_time_limit(120s)
  tab = open_tab("/")
  tab.click("Listen at 1 ahead")
  tab.click("Pause")
  tab.type("Scale", "Daylight")
  tab.press("p")
  expect tab.texts(css(".play")) == ["Pause"]
  tab.press("h")
  expect tab.texts(css(".readout > *")) == ["Locked 1 step apart", "Held until you let go"]
  tab.press("r")
  expect tab.texts(css(".readout > *")) == ["Locked in unison", "Held until you let go"]
  expect tab.value("Scale") == "daylight" and tab.is_focused("Scale")

  tab.press("ctrl+z")
  expect tab.value("Scale") == "dusk" and tab.is_disabled("Undo")
  tab.press("ctrl+shift+z")
  expect tab.value("Scale") == "daylight"
}

test "P works on the Drift list, and the arrow keys still choose from it" {
  set_time_limit(120s)
  tab = open_tab("/")
  tab.type("Drift", "Glacial")
  tab.press("p")
  expect tab.texts(css(".play")) == ["Pause"]
  tab.press("p")
  expect tab.texts(css(".play")) == ["Play"]
  tab.press("up")
  expect tab.value("Drift") == "gentle" and tab.is_focused("Drift")
}
