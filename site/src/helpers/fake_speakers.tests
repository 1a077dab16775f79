// Speakers that make no sound and run on the test's clock, with ways to read what they were sent.
import test_tabs { wait }
import ../muting { Machine }
import ../pattern { pitch_count }
import ../scales { Scale }
import ../schedule { Note }
import ../score { Voice }
import ../speakers { Speakers, is_canceled }

pub data HumChange { machine: Machine, is_humming: Bool, start: F64 }

pub data FakeSpeakers {
  can_open: Bool = true,
  clock_stops_at: F64 = 1e9,
  // Seconds that the clock has run while the page's timers didn't. Add to it for a stall, or for a
  // hidden tab's sleep. A freeze is the same here, since the real speakers' clock makes up the time
  // that the audio clock loses in one.
  slept: F64 = 0.0,
  lag: F64 = 0.0,
  opened: Moment? = none,
  notes: List<Note> = [],
  hums: List<HumChange> = [],
  // Each speed that's booked for the hum, after its time.
  hum_speeds: List<(F64, F64)> = [],
  volume: F64 = 1.0,
}

pub FakeSpeakers is Speakers {
  fn open(edit self) -> Bool {
    if @opened is none { @opened = Clock.now() }
    @can_open
  }

  fn now(self) -> F64 {
    opened = @opened else panic("they aren't open")
    min(F64((Clock.now() - opened).ms()) / 1000.0 + @slept, @clock_stops_at)
  }

  fn latency(self) -> F64 { @lag }
  fn book(edit self, note: Note) { @notes.push(note) }

  fn cancel_from(edit self, time: F64) {
    @notes.retain(note => not is_canceled(note.start, time))
    @hums.retain(hum => not is_canceled(hum.start, time))
    @hum_speeds.retain(((start, _)) => not is_canceled(start, time))
  }

  fn set_humming(edit self, machine: Machine, is_humming: Bool, time: F64) {
    @hums.retain(hum => hum.machine != machine or not is_canceled(hum.start, time))

    // Only a change can be heard.
    if is_humming != @hums_at(machine, time) {
      @hums.push(HumChange { machine, is_humming, start: time })
    }
  }

  fn set_hum_speed(edit self, speed: F64, time: F64) { @hum_speeds.push((time, speed)) }
  fn set_volume(edit self, volume: F64) { @volume = volume }
}

fn FakeSpeakers.hums_at(self, machine: Machine, time: F64) -> Bool {
  @hums.last_where(hum => hum.machine == machine and hum.start <= time)?.is_humming else false
}

pub fn FakeSpeakers.last_hum_speed(self) -> F64? { @hum_speeds.last()?.1 }

// The machines that are humming at `time`, or else now.
pub fn FakeSpeakers.humming(self, time: F64? = none) -> List<Voice> {
  Voice.all.filter(voice => voice != :bell and @hums_at(voice, time else @now()))
}

// What one voice plays exactly on the beat, for the twelve steps of the first preset that begin at
// `start`. It's written as a pattern is.
pub fn played(notes: [Note], voice: Voice, start: F64) -> Text {
  scale = List.filled_by(pitch_count, pitch => Scale.dusk.hertz(pitch))
  var text = ""
  for step in 0..12 {
    time = start + 0.2 * F64(step)
    found = notes.filter(note => note.voice == voice and (note.start - time).abs() < 0.000001)
    if found.is_empty() { text.add(".") }
    for note in found {
      text.add("{(scale.find(note.hertz) else panic("it's off the scale")) + 1}")
    }
  }

  text
}

// What one voice plays from `start` on, as in "A4 at 0.500", with times that count from `start`.
pub fn heard(notes: [Note], voice: Voice, start: F64 = 0.05) -> List<Text> {
  names = Map.of(
    List.filled_by(pitch_count, pitch => pitch),
    pitch => (Scale.dusk.hertz(pitch).to_fixed(0), Scale.dusk.note_name(pitch)),
  )

  notes
    .filter(note => note.voice == voice and note.start > start - 0.001)
    .map(note => "{names[note.hertz.to_fixed(0)]} at {(note.start - start).abs().to_fixed(3)}")
}

// `count` notes that go round `names`, spread evenly from `start` up to `end`.
pub fn spread(names: Str, count: Int, start: Int, end: Int) -> List<Text> {
  notes = names.words().list()
  List.filled_by(count, nth => {
    "{notes[nth % 4]} at {(F64(start) + F64((end - start) * nth) / F64(count)).to_fixed(3)}"
  })
}

// The fake's clock may stand still until a wait ends, so this waits a little at a time.
pub fn listen(time: Duration, slice: Duration = 25ms) {
  for _ in 0..time.ms() / slice.ms() { wait(slice) }
}
