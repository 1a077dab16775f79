// Reads the page back. Its drawings are read from where their shapes really are.
import test_tabs { BrowserTab, css }

// The circles that match `selector`, written as a pattern of `size` steps, such as "14.6".
pub fn drawn(tab: BrowserTab, selector: Str, size: Int) -> Text {
  var text = ""
  for step in 0..size {
    circle = css("{selector}[cx='{(F64(100 * step + 50) / F64(size)).to_fixed(2)}%']")
    if tab.count(circle) == 0 {
      text.add(".")
    } else {
      top = tab.attribute(circle, "cy")?.replace("%", "").to_float() else panic("it has no height")
      text.add("{8.5 - top / 12.5}")
    }
  }

  // A circle that's between two steps wouldn't have been found.
  expect tab.count(css(selector)) == text.replace(".", "").size
  text
}

pub fn grid_notes(tab: BrowserTab, size: Int) -> Text { drawn(tab, ".editor .roll .steady", size) }

pub fn readout(tab: BrowserTab) -> Text { tab.texts(css(".readout > *")).join(": ") }

// What Play's button says, and then the readout.
pub fn bar(tab: BrowserTab) -> Text { tab.texts(css(".play, .readout > *")).join(", ") }

// The alignment that Hold's label stands for, which the readout beside it names.
pub fn named_lock(tab: BrowserTab) -> Int {
  headline = tab.texts(css(".readout strong"))[0]
  label = if headline.starts_with("Slipping") { "Hold next lock" } else { "Hold this lock" }
  expect tab.texts(css(".hold")) == [label]
  if headline.ends_with("unison") { return 0 }
  headline.words().list().filter_map(word => word.to_int())[0]
}

// The piece that the browser has saved, which is none until the listener has changed something.
pub fn saved_line(tab: BrowserTab) -> Text? {
  stored = try tab.stored(:local, "piece")
  stored.strip_prefix(`"`)?.strip_suffix(`"`) else panic("it isn't saved as a JSON string")
}
