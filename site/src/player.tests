import test_tabs { open_tab, wait }
import ./listening { FakeSpeakers }

with test_tabs, Speakers = FakeSpeakers {}

test "a note sounds as it's placed, but not as it's cleared" {
  tab = open_tab("/")
  tab.click("A4 on step 1")
  wait(1s)
  tab.click("A4 on step 1")
  tab.click("A4 on step 3")
  expect Speakers.notes.map(note => (note.hertz, note.start)) == [(440.0, 0.05), (440.0, 1.05)]
}
