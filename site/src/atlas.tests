import test_tabs { BrowserTab, css, open_tab }
import ./helpers/fake_speakers { FakeSpeakers }
import ./helpers/readings { drawn, grid_notes }
import ./speakers { Speakers }

with test_tabs, Speakers = FakeSpeakers {}

fn grouping(tab: BrowserTab) -> List<Text> {
  List.filled_by(
    tab.count(css(".group")),
    i => tab.texts(css(".group:nth-child({i + 1}) h3")).join(", "),
  )
}

test "each alignment is grouped with its mirror image" {
  tab = open_tab("/")
  expect tab.is_visible("12 alignments, 7 combined patterns")
  expect grouping(tab) == [
    "Unison", "1 ahead, 11 ahead", "2 ahead, 10 ahead", "3 ahead, 9 ahead", "4 ahead, 8 ahead",
    "5 ahead, 7 ahead", "6 ahead",
  ]
  expect tab.texts(css(".group .caption"))[..3] == [
    "One of a kind",
    "The same combined pattern. At 11 ahead it starts 1 step later.",
    "The same combined pattern. At 10 ahead it starts 2 steps later.",
  ]
}

test "the groups follow the pattern as it's edited" {
  tab = open_tab("/")
  for _ in 0..6 { tab.click("Remove a step") }
  tab.click("A4 on step 5")
  tab.click("D5 on step 6")
  expect grid_notes(tab, 6) == "146146"
  expect grouping(tab) == ["Unison, 3 ahead", "1 ahead, 2 ahead, 4 ahead, 5 ahead"]
  expect tab.texts(css(".group .caption"))
    == ["The same combined pattern at 2 alignments", "The same combined pattern at 4 alignments"]
}

test "an alignment shows both generators' notes and its three tunes" {
  tab = open_tab("/")
  expect drawn(tab, "#alignment-5 .steady", 12) == "1461.8416.74"
  expect drawn(tab, "#alignment-5 .drifting", 12) == "8416.741461."
  expect drawn(tab, "#alignment-5 .high .bead", 12) == "8.66.8..667."
  expect drawn(tab, "#alignment-5 .low .bead", 12) == "1411..414.14"
  expect drawn(tab, "#alignment-5 .doubled .bead", 12) == ".4....41...."
  expect tab.attribute(css("#alignment-5 .doubled"), "aria-description")
    == "rest A4 rest rest rest rest A4 D4 rest rest rest rest"
}

test "choosing a tune traces it at that alignment alone, and choosing it again lets it go" {
  tab = open_tab("/")
  low = css("#alignment-3 .low")
  tab.click(css("#alignment-3 .high"))
  tab.click(low)
  expect tab.texts(css("#alignment-3 .tune[aria-pressed='true']")) == ["Low"]
  expect drawn(tab, "#alignment-3 .roll .bead", 12) == "14.11.414144"
  expect drawn(tab, "#alignment-4 .roll .bead", 12) == "............"
  tab.click(low)
  expect drawn(tab, "#alignment-3 .roll .bead", 12) == "............"
}

test "a tune with no notes can't be chosen, but one that an edit has emptied can be let go" {
  tab = open_tab("/")
  doubled = css("#alignment-3 .doubled")
  tab.click(doubled)
  tab.click("D4 on step 1")
  expect tab.has_text(doubled, "no notes here") and tab.is_enabled(doubled)
  tab.click(doubled)
  expect tab.is_disabled(doubled)
}

test "a tune's line runs from each of its notes to the next" {
  tab = open_tab("/#1.8._dnnn_dusk_gentle_300_4")
  ends = ["x1", "y1", "x2", "y2"].filter_map(
    name => tab.attribute(css("#alignment-0 .roll .thread line"), name)
  )
  expect ends == ["12.50%", "93.75%", "62.50%", "6.25%"]
}

test "a card's tunes line up with its picture, and its choices fit, on any screen" {
  set_time_limit(120s)
  tab = open_tab("/#end_136.71.63.87.1.6_nnLnnHnnDnnnH16-nnn_copper_gentle_340_16")
  for width in [320, 600, 1160, 1400] {
    tab.resize(width, 700)
    expect not tab.overflows_horizontally(css("html, .panel, article header, .stay"))
    picture = tab.bounding_box(css("#alignment-12 .roll"))
    for tune in ["high", "low"] {
      shape = tab.bounding_box(css("#alignment-12 .{tune} .contour"))
      expect (shape.x - picture.x).abs() < 0.1 and (shape.width - picture.width).abs() < 0.1
    }
  }
}
