// The real speakers.
import browser
import ./muting { Machine }
import ./schedule { Note }
import ./speakers { Speakers }
import ./synth { Synth }

// A browser allows sound only after a click or a key press, so this is built for the first note.
var rig: Synth? = none

// A browser may freeze a silent tab in the background, and the audio clock stops with it. The
// speakers' clock goes on, so it's ahead of that one by this many seconds.
var frozen_seconds = 0.0

// Both clocks, as the page was frozen.
var frozen_at: (Moment, F64)? = none

// A page that's left is frozen too, whether or not it's silent. Back finds it where it was.
var has_been_left = false

task count_frozen_time {
  run while @rig is not none

  window.on_pagehide(_ => @has_been_left = true)
  window.on_pageshow(_ => @has_been_left = false)
  document.on("freeze", _ => if not @has_been_left { @frozen_at = (Clock.now(), audio_time()) })
  document.on("resume", _ => thaw())
}

fn thaw() {
  (moment, time) = @frozen_at.take() else return
  @frozen_seconds += max(0.0, F64((Clock.now() - moment).ms()) / 1000.0 - (audio_time() - time))

  // What was booked would now come late.
  if edit @rig is some(it) { it.cancel_from(time) }
}

fn audio_time() -> F64 { @rig?.context.current_time else 0.0 }
fn on_audio_clock(time: F64) -> F64 { time - @frozen_seconds }

// A phone suspends the sound when it's interrupted, as by a call.
action wake(context: AudioContext) {
  restart if running

  await context.resume()
}

pub data BrowserSpeakers {}

pub BrowserSpeakers is Speakers {
  fn open(self) -> Bool {
    if browser_speakers.rig is none and window.supports("AudioContext") {
      browser_speakers.rig = Synth()
    }

    context = browser_speakers.rig?.context else return false
    wake(context)
    true
  }

  fn now(self) -> F64 { audio_time() + browser_speakers.frozen_seconds }

  fn latency(self) -> F64 {
    context = browser_speakers.rig?.context else return 0.0
    if context.supports("outputLatency") { context.output_latency } else { 0.0 }
  }

  fn book(self, note: Note) {
    start = on_audio_clock(note.start)
    if edit browser_speakers.rig is some(it) { it.book(Note { ..note, start }) }
  }

  fn cancel_from(self, time: F64) {
    start = on_audio_clock(time)
    if edit browser_speakers.rig is some(it) { it.cancel_from(start) }
  }

  fn set_humming(self, machine: Machine, is_humming: Bool, time: F64) {
    browser_speakers.rig?.set_humming(machine, is_humming, on_audio_clock(time))
  }

  fn set_hum_speed(self, speed: F64, time: F64) {
    browser_speakers.rig?.set_hum_speed(speed, on_audio_clock(time))
  }

  fn set_volume(self, volume: F64) { browser_speakers.rig?.set_volume(volume) }
}
