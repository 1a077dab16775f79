// Helpers that read the page's drawings back from where their shapes really are.
import test_tabs { BrowserTab, css }

// The circles that match `selector`, written as a pattern of `size` steps, such as "14.6".
pub fn drawn(tab: BrowserTab, selector: Str, size: Int) -> Text {
  var text = ""
  for step in 0..size {
    circle = css("{selector}[cx='{(F64(100 * step + 50) / F64(size)).to_fixed(2)}%']")
    if tab.count(circle) == 0 {
      text.add(".")
    } else {
      top = tab.attribute(circle, "cy")?.replace("%", "").to_float() else panic("it has no height")
      text.add("{8.5 - top / 12.5}")
    }
  }

  // A circle that's between two steps wouldn't have been found.
  expect tab.count(css(selector)) == text.replace(".", "").size
  text
}
