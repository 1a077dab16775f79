// What the player needs from the browser's sound. It's a port, so that tests can listen in.
import ./muting { Machine }
import ./schedule { Note }

pub port Speakers {
  // Call this from a click or a key press, before anything else. It returns false if this browser
  // can't make sound.
  open() -> Bool

  // In seconds, on the clock that notes are booked by.
  now() -> F64

  // How far the ear is behind that clock.
  latency() -> F64

  book(note: Note)

  // Cancels the notes, and the changes to the hums, that start at `time` or later.
  cancel_from(time: F64)

  // From `time` on, this hum fades in or out, in place of whatever was booked for it.
  set_humming(machine: Machine, is_humming: Bool, time: F64)

  // From `time` on, the drifting generator hums at this multiple of the steady one's pitch.
  set_hum_speed(speed: F64, time: F64)

  set_volume(volume: F64)
}

// Whether `cancel_from(time)` takes away what's booked for `start`. The real speakers and the fake
// ones both ask this, so the page tests try the rule that a listener gets.
pub fn is_canceled(start: F64, time: F64) -> Bool { start >= time }
