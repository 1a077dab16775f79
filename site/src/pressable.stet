// Makes a slow press do what a quick one would have. It's three jobs, and each has its own view.
import ./long_touch { LongTouch }

// Draws `control` with `now`, or during a press on it, with what that was as the press began. A
// list among the controls has to be inside `OpensOnPress`.
pub view Pressable<T: Copy + Owned>(now: T, control: view(T)) {
  <LongTouch>
    <EnterOnce><Remembering now={now} control={control}/></EnterOnce>
  </LongTouch>
}

// A finger's click comes a moment after it lifts.
const click_delay = 400ms

// A click only comes as a press lifts, and by then the music may have moved on. So this remembers
// what was `seen` as the main button, a finger or Space went down. It forgets that:
// - just after the click, or after Space lifts;
// - `click_delay` after a pointer lifts or is canceled, if no click has come;
// - when the focus leaves while Space is down.
view Remembering<T: Copy + Owned>(now: T, control: view(T)) {
  var seen: T? = none

  // A box's change comes after its click, so even a click can't forget at once.
  action forget(delay: Duration, after_lift: Bool = false) {
    restart if running

    if after_lift { await Window.wait_for(["pointerup", "pointercancel"]) }
    await sleep(delay)
    @seen = none
  }

  <div
    class="pressable"
    role="presentation"
    on.pointerdown={
      if event.button != 0 { return }
      @seen = now
      forget(click_delay, after_lift: true)
    }
    on.keydown={
      if event.key != " " or event.repeat { return }
      @seen = now
      forget.stop()
    }
    on.click={forget(0ms)}
    on.keyup={if event.key == " " { forget(0ms) }}
    on.focusout={if not forget.running { @seen = none }}
  >
    control(@seen else now)
  </div>
}

// The mouse and Space open a list as they go down, and the page may never hear them lift, so
// `Remembering` would never forget. This keeps those presses from it, and lets a finger's through.
pub view OpensOnPress(children: view()) {
  <div
    class="pressable"
    role="presentation"
    on.pointerdown={if not event.touch { event.stop_propagation() }}
    on.keydown.space={event.stop_propagation()}
  >
    children()
  </div>
}

// Enter acts as it goes down, so there's nothing to remember. But its repeats would act again, on
// whatever the page had moved on to. Stet drops those for a button, and this does for a list too.
view EnterOnce(children: view()) {
  <div
    class="pressable"
    role="presentation"
    on.keydown={if event.key == "Enter" and event.repeat { event.prevent_default() }}
  >
    children()
  </div>
}
