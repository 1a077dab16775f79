// The real speakers.
import browser
import ./muting { Machine }
import ./schedule { Note }
import ./speakers { Speakers }
import ./synth { Synth }

// A browser allows sound only after a click or a key press, so this is built for the first note.
var rig: Synth? = none

// A phone suspends the sound when it's interrupted, as by a call.
action wake(context: AudioContext) {
  restart if running

  await context.resume()
}

pub data BrowserSpeakers {}

pub BrowserSpeakers is Speakers {
  fn open(self) -> Bool {
    if browser_speakers.rig is none and window.supports("AudioContext") {
      browser_speakers.rig = Synth()
    }

    context = browser_speakers.rig?.context else return false
    wake(context)
    true
  }

  fn now(self) -> F64 { browser_speakers.rig?.context.current_time else 0.0 }

  fn latency(self) -> F64 {
    context = browser_speakers.rig?.context else return 0.0
    if context.supports("outputLatency") { context.output_latency } else { 0.0 }
  }

  fn book(self, note: Note) {
    if edit browser_speakers.rig is some(it) { it.book(note) }
  }

  fn cancel_from(self, time: F64) {
    if edit browser_speakers.rig is some(it) { it.cancel_from(time) }
  }

  fn set_humming(self, machine: Machine, is_humming: Bool, time: F64) {
    browser_speakers.rig?.set_humming(machine, is_humming, time)
  }

  fn set_hum_speed(self, speed: F64, time: F64) { browser_speakers.rig?.set_hum_speed(speed, time) }
  fn set_volume(self, volume: F64) { browser_speakers.rig?.set_volume(volume) }
}
