// A phone sends no click for a long touch, so this makes one up.
import browser

// In milliseconds. A touch that's much longer than this gets no click from the browser.
const longest_tap = 400.0

// In pixels. A finger that lifts this far from where it landed has slid off. It needn't agree with
// slider.stet's `shortest_drag`, since no slider is inside a `LongTouch`.
const wobble = 20.0

// Clicks the button or label among `children` that a finger has stayed on, as it lifts.
pub view LongTouch(children: view()) {
  var landing = PointerEvent {}
  var owes_click = false

  // The pointer's events measure the touch, but only touchend can call off the browser's own click.
  <div
    class="long-touch"
    role="presentation"
    on.pointerdown={if event.button == 0 { @landing = event }}
    on.pointerup={@owes_click = is_long_touch(@landing, event)}
    on.touchend={if replace(edit @owes_click, false) { await click_instead(event.handle) }}
  >
    children()
  </div>
}

fn is_long_touch(down: PointerEvent, up: PointerEvent) -> Bool {
  moved = max((up.client_x - down.client_x).abs(), (up.client_y - down.client_y).abs())
  up.touch and up.id == down.id and up.time_stamp - down.time_stamp > longest_tap and moved < wobble
}

// This takes the place of any click that the browser would have sent, so there's just one.
fn click_instead(handle: EventHandle) {
  lift = browser.event_of(handle) else return
  control = lift.target?.as<Element>()?.closest(":is(button, label):not([inert] *)")
  pressed = control?.as<HTMLElement>() else return
  lift.prevent_default()
  await pressed.click()
}
