import test_tabs { css, open_tab }
import ./helpers/fake_speakers { FakeSpeakers }
import ./helpers/readings { drawn, grid_notes }
import ./speakers { Speakers }

with test_tabs, Speakers = FakeSpeakers {}

test "pressing squares places, moves and clears notes, for both generators" {
  tab = open_tab("/")
  expect grid_notes(tab, 12) == "1461.8416.74"
  tab.click("F4 on step 5")
  tab.click("G5 on step 1")
  tab.click("A4 on step 2")
  expect grid_notes(tab, 12) == "8.6128416.74"
  expect drawn(tab, ".editor .roll .drifting", 12) == "8.6128416.74"
  expect tab.attribute("G5 on step 1", "aria-pressed") == "true"
  expect tab.attribute("D4 on step 1", "aria-pressed") == "false"
}

test "the rows are named from the top note down" {
  expect open_tab("/").texts(css(".names span")) == ["G5", "E5", "D5", "C5", "A4", "G4", "F4", "D4"]
}

test "the line between high and low follows the pattern's range" {
  tab = open_tab("/")
  expect tab.attribute(css(".editor .divide"), "y1") == "50.00%"
  tab.click("G5 on step 6")
  expect tab.attribute(css(".editor .divide"), "y1") == "62.50%"
}

test "the length stops at 16 steps and at 4" {
  tab = open_tab("/")
  for _ in 0..4 { tab.click("Add a step") }
  expect tab.is_visible("16 steps") and tab.is_disabled("Add a step")
  for _ in 0..12 { tab.click("Remove a step") }
  expect tab.is_visible("4 steps") and tab.is_disabled("Remove a step")
  expect grid_notes(tab, 4) == "1461"
}

test "the pattern can be written with the keyboard" {
  tab = open_tab("/")
  tab.focus("D4 on step 1")
  for key in ["left", "down", "right", "up", "up", "enter"] { tab.press(key) }
  expect tab.is_focused("G4 on step 2")
  expect grid_notes(tab, 12) == "1361.8416.74"
}

test "the Tab key still reaches the grid after the cursor's step is removed" {
  tab = open_tab("/")
  tab.click("D4 on step 12")
  tab.click("Remove a step")
  expect tab.name_of(css(".cells [tabindex='0']")) == "D4 on step 11"
}
