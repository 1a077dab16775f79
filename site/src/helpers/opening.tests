// Opens the page, and starts it playing.
import test_tabs { BrowserTab, css, open_blank_tab, open_tab }
import ../pattern { Lead }

// Opens the link to `line`, or else the bare address, and mutes the generators that `muting` names.
// Then it presses Play, or the round button `at` an alignment, and the first note comes 0.05 s
// later. Frames are slow to draw, so a test asks for no more each second than it needs.
pub fn start_playing(
  line: Str = "",
  frame_rate: Int = 1,
  muting: [Text] = [],
  at: Lead? = none,
) -> BrowserTab {
  tab = open_tab(if line.is_empty() { "/" } else { "/#{line}" })
  tab.set_frame_rate(frame_rate)
  for name in muting { tab.click("Mute {name}") }
  tab.click(if at is some(lead) { css("#alignment-{lead} .listen") } else { "Play" })
  tab
}

pub fn open_phone(width: Int, height: Int, address: Str = "/") -> BrowserTab {
  tab = open_blank_tab()
  tab.add_touch_screen()
  tab.resize(width, height)
  tab.visit(address)
  tab
}
