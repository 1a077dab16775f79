// Makes a press mean what the page said as it went down. A click only comes as it lifts, and by
// then the music may have moved on.
import browser

// A finger's click comes a moment after it lifts.
const click_delay = 400ms

// In milliseconds and pixels. A phone sends no click for a touch that's much longer than this.
const long_touch = 400.0
const wobble = 20.0

// Draws `control` with `now`, or during a press on it, with what that was as the press began.
pub view Pressable<T: Copy + Owned>(now: T, control: view(T)) {
  var seen: T? = none
  var landing = PointerEvent {}
  var owes_click = false

  // A box's change comes after its click, so even a click can't forget at once.
  action forget(delay: Duration, after_lift: Bool = false) {
    restart if running

    if after_lift { await Window.wait_for(["pointerup", "pointercancel"]) }
    await sleep(delay)
    @seen = none
  }

  <div
    class="pressable"
    role="presentation"
    on.pointerdown={
      if event.button != 0 { return }
      @seen = now
      @landing = event
      forget(click_delay, after_lift: true)
    }
    on.pointerup={@owes_click = is_long_touch(@landing, event)}
    on.touchend={if replace(edit @owes_click, false) { await click_instead(event.handle) }}
    on.keydown={
      if event.key == "Enter" and event.repeat { event.prevent_default() }
      if event.key != " " or event.repeat { return }
      @seen = now
      forget.stop()
    }
    on.keyup={if event.key == " " { forget(0ms) }}
    on.focusout={if not forget.running { @seen = none }}
    on.click={forget(0ms)}
  >
    control(@seen else now)
  </div>
}

fn is_long_touch(down: PointerEvent, up: PointerEvent) -> Bool {
  moved = max((up.client_x - down.client_x).abs(), (up.client_y - down.client_y).abs())
  up.touch and up.id == down.id and up.time_stamp - down.time_stamp > long_touch and moved < wobble
}

// This takes the place of any click that the browser would have sent, so there's just one.
fn click_instead(handle: EventHandle) {
  lift = browser.event_of(handle) else return
  control = lift.target?.as<Element>()?.closest(":is(button, label):not([inert] *)")
  pressed = control?.as<HTMLElement>() else return
  lift.prevent_default()
  await pressed.click()
}
