import test_tabs { css, open_tab }
import ./listening { FakeSpeakers }

with test_tabs, Speakers = FakeSpeakers {}

test "the keys do what the guide says" {
  tab = open_tab("/")
  tab.click("How it works")
  expect tab.has_text(css("dialog"), "Play or pause")
  tab.click("Close")

  tab.click("Listen at 3 ahead")
  for key in ["r", "h", "p"] { tab.press(key) }
  expect tab.texts(css(".readout > *")) == ["Locked in unison", "Held until you let go"]
  expect tab.is_visible("Play")

  tab.click("Add a step")
  tab.press("ctrl+z")
  expect tab.is_visible("12 steps")
  tab.press("ctrl+shift+z")
  expect tab.is_visible("13 steps")
}

test "holding P down starts the machines just once" {
  tab = open_tab("/")
  tab.key_down("p")
  tab.key_repeat("p")
  expect tab.is_visible("Pause")
}
