import test_tabs { BrowserTab, css, open_tab }
import ./helpers/fake_speakers { FakeSpeakers, listen }
import ./helpers/opening { start_playing }
import ./speakers { Speakers }

with test_tabs, Speakers = FakeSpeakers {}

fn angles(tab: BrowserTab) -> List<Text> {
  [".steady .rotor", ".drifting .rotor", ".needle"].filter_map(
    part => tab.attribute(css(part), "transform")
  )
}

fn glow(tab: BrowserTab, halo: Str) -> Text? {
  tab.attribute(css(halo), "opacity")?.to_float()?.to_fixed(2)
}

test "the rotors and the needle show the lock" {
  tab = open_tab("/")
  expect angles(tab) == ["rotate(0)", "rotate(0)", "rotate(0)"]
  tab.click(css(".mark", text: "3"))
  expect tab.is_visible("Locked 3 steps apart") and tab.is_visible("Pause")
  expect angles(tab) == ["rotate(0)", "rotate(-90)", "rotate(90)"]
  expect tab.attribute(css(".mark.current"), "transform") == "translate(80 0)"
}

test "in mid-slip, the rotor, the needle and the rings show the same gain"
    with Speakers = FakeSpeakers { clock_stops_at: 10.3, lag: 0.5 } {
  tab = start_playing(frame_rate: 10)

  // The ear is at 9.8 s, or 24.75 steps into a slip of 48. That's 0.5156 of a 30 degree step.
  listen(11s, slice: 200ms)
  expect angles(tab) == ["rotate(-22.5)", "rotate(-37.97)", "rotate(15.47)"]
  expect tab.attribute(css(".editor .drifting[cy='6.25%']"), "cx") == "41.54%"

  // The pegs that have just passed a pickup are still fading.
  expect glow(tab, ".steady .halo[cy='-30']") == "0.50"
  expect tab.count(css(".steady .halo:not([opacity='0'])")) == 1
  expect glow(tab, ".drifting .halo[cx='26.25']") == "0.82"
}

test "a rotor has a peg for each note, further out for a higher one" {
  tab = open_tab("/")
  for _ in 0..8 { tab.click("Remove a step") }
  tab.click("D4 on step 4")
  expect tab.attribute(css(".drifting .outline"), "points") == "0,-30 52.5,0 0,67.5"
  expect tab.count(css(".steady .peg")) == 3
}

test "the dial marks where the piece lingers and rings, and joins alignments that sound alike" {
  tab = open_tab("/")
  tab.click(css("#alignment-2 .linger input"))
  tab.click(css("#alignment-3 .low"))
  expect tab.texts(css(".mark.lingers")) == ["1", "5", "6", "9"]
  expect tab.texts(css(".mark.rings")) == ["1", "2", "3", "5", "6", "9"]
  expect tab.attribute(css(".mark", text: "3"), "data-tip") == "3 ahead: 2 loops, with the low tune"
  expect tab.count(css(".kinship[points='80,0 -80,0']")) == 1
}
