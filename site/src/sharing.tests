import test_tabs { BrowserTab, css, open_blank_tab, open_tab }
import ./helpers/fake_speakers { FakeSpeakers }
import ./helpers/readings { drawn }
import ./speakers { Speakers }

with test_tabs, Speakers = FakeSpeakers {}

const friends_link = "/#14.8_nHnn_dusk_brisk_200_5"

fn notes(tab: BrowserTab, size: Int) -> Text { drawn(tab, ".editor .roll .steady", size) }

test "a reload keeps the piece, as it was after the last change or Undo" {
  tab = open_tab("/")
  tab.click("F4 on step 5")
  tab.type("Tempo", "400")
  tab.click("Add a step")
  tab.click("Undo")
  tab.reload()
  expect notes(tab, 12) == "146128416.74" and tab.value("Tempo") == "400"
}

test "a copied link opens the same piece in another browser" {
  tab = open_tab("/")
  tab.click("F4 on step 5")
  tab.click("Listen at 3 ahead")
  tab.click("Copy link")
  expect tab.is_visible("Locked 3 steps apart")
  expect tab.address() == "/#146128416.74_nLHnnDHnnLnn_dusk_gentle_300_4"
  expect tab.copied() is some(link) and link.starts_with("http") and link.ends_with(tab.address())
  expect notes(open_tab(tab.address(), browser: "friend"), 12) == "146128416.74"
}

test "opening a link doesn't cost the listener their own piece" {
  tab = open_tab("/")
  tab.click("F4 on step 5")
  visitor = open_tab(friends_link)
  expect notes(visitor, 4) == "14.8" and visitor.is_visible("Locked in unison")
  expect notes(open_tab("/"), 12) == "146128416.74"
  visitor.click("Undo")
  expect notes(visitor, 12) == "146128416.74"
}

test "a change to a linked piece outlasts a reload" {
  tab = open_tab(friends_link)
  tab.click("F4 on step 3")
  tab.reload()
  expect notes(tab, 4) == "1428"
}

test "a link that was cut short says so" {
  tab = open_tab("/#14.8_nH")
  expect tab.has_text(css(".toast"), "couldn't be read") and notes(tab, 12) == "1461.8416.74"
}

test "the page still works if what was saved is damaged, or nothing more can be" {
  tab = open_blank_tab()
  tab.store(:local, "piece", each(`"14.8_nH"`, "[[["))
  tab.set_storage_full(true)
  tab.visit("/")
  tab.click("F4 on step 5")
  expect notes(tab, 12) == "146128416.74"
}

test "a change in a tab that was left open keeps what was written in another" {
  (forgotten, tab) = (open_tab("/"), open_tab("/"))
  tab.click("F4 on step 5")
  tab.close()
  forgotten.type("Tempo", "400")
  expect notes(open_tab("/"), 12) == "146128416.74"
}

type Detour = try_a_links_tune | undo_a_second_link | hear_a_preset

test "the listener can get their piece back on their next visit, after hearing another" {
  tab = open_tab("/")
  tab.click("F4 on step 5")
  match each(Detour.try_a_links_tune, Detour.undo_a_second_link, Detour.hear_a_preset) {
    :try_a_links_tune => {
      tab.visit(friends_link)
      tab.click(css(".spotlight .high"))
    }
    :undo_a_second_link => {
      tab.visit(friends_link)
      tab.visit("/#2222_nnnn_dusk_brisk_200_5")
      tab.click("Undo")
    }
    :hear_a_preset => for label in ["New piece", "Millrace"] { tab.click(label) }
  }

  tab.close()
  later = open_tab("/")
  while not later.is_visible("12 steps") and later.is_enabled("Undo") { later.click("Undo") }
  expect later.texts(css(".length")) == ["12 steps"] and notes(later, 12) == "146128416.74"
}

test "changes add up, and can be undone, while nothing can be saved" {
  tab = open_tab("/")
  tab.set_storage_full(true)
  for label in ["F4 on step 5", "F4 on step 1", "F4 on step 2", "Undo"] { tab.click(label) }
  expect notes(tab, 12) == "246128416.74"
}

test "a tab that slept through another's change doesn't erase it" {
  tab = open_tab("/")
  tab.click("F4 on step 5")
  tab.store(:local, "piece", `"14.8_nHnn_dusk_brisk_200_5"`, is_heard: false)
  for label in each("F4 on step 3,Undo,Undo", "Undo,Redo").split(',') { tab.click(label) }
  expect notes(tab, 4) == "14.8"
}

test "Back from a link shows the listener's own piece again" {
  tab = open_tab("/")
  tab.click("F4 on step 5")
  tab.visit(friends_link)
  tab.back()
  expect tab.texts(css(".length")) == ["12 steps"] and notes(tab, 12) == "146128416.74"
}

test "a saved piece opens, and a change can be undone, whatever steps were saved with it" {
  full = List.filled(1000, `"136.71.63.87.1.6_nnLnnHnnDnnnHnnn_copper_gentle_340_4"`).join(",")
  tab = open_blank_tab()
  tab.store(:local, "piece", `"14.8_nHnn_dusk_brisk_200_5"`)
  steps: List<Text?> = [none, "[[[", `{"earlier":[` + full + "]}"]
  tab.store(:local, "history", steps[each(0..3)])
  tab.visit("/")
  tab.click("F4 on step 3")
  tab.reload()
  tab.click("Undo")
  expect notes(tab, 4) == "14.8"
}

const their_link = "/#8888_nnnn_rain_brisk_200_3"

fn expect_theirs(tab: BrowserTab) {
  expect notes(tab, 4) == "8888" and tab.value("Tempo") == "200" and tab.address() == their_link
}

fn expect_mine(tab: BrowserTab, pattern: Str) {
  expect notes(tab, 12) == pattern and tab.address() == "/"
}

test "comparing someone's piece with mine by Undo and Redo doesn't save theirs, until I change it" {
  set_time_limit(120s)
  tab = open_tab("/")
  tab.click("G5 on step 1")
  tab.visit(their_link)
  tab.click("Undo")
  expect_mine(tab, "8461.8416.74")
  if each(false, true) { tab.reload() }
  tab.click("Redo")
  expect_theirs(tab)
  expect_mine(open_tab("/"), "8461.8416.74")
  tab.click(css("#cell-1-0"))
  expect notes(open_tab("/"), 4) == "8188"
}

test "Undo and Redo pass through someone's piece, and the last of mine that was shown stays saved" {
  set_time_limit(120s)
  (tab, other) = (open_tab("/"), open_tab("/"))
  for label in ["G5 on step 1", "G5 on step 2", "Undo"] { tab.click(label) }
  tab.visit(their_link)
  reloads = each(false, true)
  (one, both) = ("8461.8416.74", "8861.8416.74")
  for (label, is_theirs, saved) in [
    ("Undo", false, one),
    ("Redo", true, one),
    ("Redo", false, both),
    ("Undo", true, both),
    ("Undo", false, one),
  ] {
    tab.click(label)
    if reloads { tab.reload() }
    if is_theirs { expect_theirs(tab) } else { expect_mine(tab, saved) }
    expect_mine(other, saved)
  }
}

test "changing a link's piece that Undo brought back doesn't lose the piece that was saved" {
  set_time_limit(120s)
  tab = open_tab(their_link)
  for label in ["New piece", "Seven pylons", "Undo"] { tab.click(label) }
  expect_theirs(tab)
  tab.click(css("#cell-1-0"))

  // Now that it has been changed, it's mine.
  tab.click("Undo")
  expect tab.address() == "/" and notes(open_tab("/"), 4) == "8888"
  tab.click("Undo")
  expect notes(tab, 7) == "13.5174"
}

test "steps that were saved before links were marked still come back, in both directions" {
  tab = open_blank_tab()
  lines = ["1111", "2222", "3333", "4444"].map(pattern => "\"{pattern}_nnnn_dusk_brisk_200_5\"")
  tab.store(:local, "piece", lines[1])
  tab.store(:local, "history", "\{\"earlier\":[{lines[0]}],\"undone\":[{lines[3]},{lines[2]}]}")
  tab.visit("/")
  for (label, at) in [("Undo", 0), ("Redo", 1), ("Redo", 2), ("Redo", 3)] {
    tab.click(label)
    expect tab.stored(:local, "piece") == lines[at] and notes(tab, 4) == "{at + 1}".repeat(4)
  }
}
