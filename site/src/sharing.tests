import test_tabs { css, open_blank_tab, open_tab }
import ./helpers/fake_speakers { FakeSpeakers }
import ./helpers/readings { grid_notes }
import ./speakers { Speakers }

with test_tabs, Speakers = FakeSpeakers {}

const friends_link = "/#14.8_nHnn_dusk_brisk_200_5"

test "a reload keeps the piece, as it was after the last change or Undo" {
  tab = open_tab("/")
  tab.click("F4 on step 5")
  tab.type("Tempo", "400")
  tab.click("Add a step")
  tab.click("Undo")
  tab.reload()
  expect grid_notes(tab, 12) == "146128416.74" and tab.value("Tempo") == "400"
}

test "a copied link opens the same piece in another browser" {
  tab = open_tab("/")
  tab.click("F4 on step 5")
  tab.click("Listen at 3 ahead")
  tab.click("Copy link")
  expect tab.is_visible("Locked 3 steps apart")
  expect tab.address() == "/#146128416.74_nLHnnDHnnLnn_dusk_gentle_300_4"
  expect tab.copied() is some(link) and link.starts_with("http") and link.ends_with(tab.address())
  expect grid_notes(open_tab(tab.address(), browser: "friend"), 12) == "146128416.74"
}

test "opening a link doesn't cost the listener their own piece" {
  tab = open_tab("/")
  tab.click("F4 on step 5")
  visitor = open_tab(friends_link)
  expect grid_notes(visitor, 4) == "14.8" and visitor.is_visible("Locked in unison")
  expect grid_notes(open_tab("/"), 12) == "146128416.74"
  visitor.click("Undo")
  expect grid_notes(visitor, 12) == "146128416.74"
}

test "a change to a linked piece outlasts a reload" {
  tab = open_tab(friends_link)
  tab.click("F4 on step 3")
  tab.reload()
  expect grid_notes(tab, 4) == "1428"
}

test "a link that was cut short says so" {
  tab = open_tab("/#14.8_nH")
  expect tab.has_text(css(".toast"), "couldn't be read") and grid_notes(tab, 12) == "1461.8416.74"
}

test "the page still works if what was saved is damaged, or nothing more can be" {
  tab = open_blank_tab()
  tab.store(:local, "piece", each(`"14.8_nH"`, "[[["))
  tab.set_storage_full(true)
  tab.visit("/")
  tab.click("F4 on step 5")
  expect grid_notes(tab, 12) == "146128416.74"
}

test "a change in a tab that was left open keeps what was written in another" {
  (forgotten, tab) = (open_tab("/"), open_tab("/"))
  tab.click("F4 on step 5")
  tab.close()
  forgotten.type("Tempo", "400")
  expect grid_notes(open_tab("/"), 12) == "146128416.74"
}

test "Back from a link shows the listener's own piece again" {
  tab = open_tab("/")
  tab.click("F4 on step 5")
  tab.visit(friends_link)
  tab.back()
  expect tab.texts(css(".length")) == ["12 steps"] and grid_notes(tab, 12) == "146128416.74"
}
