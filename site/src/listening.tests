// Speakers that make no sound, and run on the test's clock.
import ./schedule { Note }
import ./speakers { Speakers }

pub data FakeSpeakers { can_open: Bool = true, opened: Moment? = none, notes: List<Note> = [] }

pub FakeSpeakers is Speakers {
  fn open(edit self) -> Bool {
    if @opened is none { @opened = Clock.now() }
    @can_open
  }

  fn now(self) -> F64 {
    F64((Clock.now() - (@opened else panic("they aren't open"))).ms()) / 1000.0
  }

  fn latency(self) -> F64 { 0.0 }
  fn book(edit self, note: Note) { @notes.push(note) }
  fn cancel_from(edit self, time: F64) { @notes.retain(note => note.start < time) }
  fn set_humming(self, _is_humming: Bool) {}
  fn set_hum_speed(self, _speed: F64, _time: F64) {}
  fn set_volume(self, _volume: F64) {}
}
