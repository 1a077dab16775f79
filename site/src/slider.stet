// A slider that a swipe can begin on. The browser's own moves to a finger as soon as it lands,
// before anyone can tell whether it has come to scroll the page.

// In pixels. A browser makes up its mind to scroll before a finger has gone this far. It's only by
// chance that long_touch.stet's `wobble` is the same.
const shortest_drag = 20.0

// `asked` is where the browser has tried to put the slider since the finger landed.
type Finger = trusted | undecided(x: F64, y: F64, asked: Int?) | scrolling

pub view Slider(label: Str, low: Int, high: Int, amount: Int, notch: Int = 1, on.slide: Int) {
  var finger = Finger.trusted

  fn ask(asked: Int) {
    match @finger {
      :trusted => on.slide(asked)
      :undecided(x, y, _) => @finger = :undecided(x, y, asked)
      :scrolling => {}
    }
  }

  fn trust() {
    if replace(edit @finger, :trusted) is :undecided(_, _, some(asked)) { on.slide(asked) }
  }

  fn follow(event: PointerEvent) {
    :undecided(x, y, _) = @finger else return
    (across, down) = ((event.client_x - x).abs(), (event.client_y - y).abs())
    if across > max(shortest_drag, 2.0 * down) { trust() }
    if down > max(shortest_drag, across) { @finger = :scrolling }
  }

  // The browser cancels the pointer when it begins to scroll, but the touch goes on until it lifts.
  // A pen may send no word of lifting, so the next key or press ends a scroll too.
  <input
    type="range"
    aria-label={label}
    min={low}
    max={high}
    step={notch}
    value={amount}
    on.input={ask(value)}
    on.pointerdown={
      is_finger = event.touch or event.pen
      @finger = if is_finger { :undecided(event.client_x, event.client_y, none) } else { :trusted }
    }
    on.pointermove={follow(event)}
    on.pointerup={trust()}
    on.pointercancel={@finger = :scrolling}
    on.touchend={trust()}
    on.touchcancel={@finger = :trusted}
    on.keydown={@finger = :trusted}
  />
}
