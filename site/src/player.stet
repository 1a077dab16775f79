// Plays the piece, and knows where it has got to.
import ./hidden_tab
import ./muting { Machine, Muted, machines }
import ./pattern { Lead, Pitch }
import ./phase { Phase }
import ./piece { Piece }
import ./schedule { Note, Schedule, notice }
import ./speakers { Speakers }
import ./studio

pub var is_playing = false

// While this is on, a lock doesn't end.
pub var is_held = false

pub var has_no_sound = false
pub var volume_percent = 80

// Like the volume, this is no part of the piece.
pub var muted = Muted {}

// The step that's being heard, and how far through it we are.
var heard = Phase.locked_at(studio.piece.pattern.size, 0)
pub live place = @heard.fitted(studio.piece.pattern.size)
pub var part = 0.0

pub live gap = @place.gap(@part)

var booked = Schedule(@heard)

// Whether it's waiting at the opening because the piece came to its end.
var has_ended = false

// What the bar says. A press goes by the one that was `seen` as it began.
pub data Status { place: Phase, is_playing: Bool, is_held: Bool }

pub live status = Status { place: @place, is_playing: @is_playing, is_held: @is_held }

pub fn toggle_play(seen: Status) {
  if seen.is_playing != @is_playing { return }
  if @is_playing { pause() } else { play() }
}

// Hold keeps the lock that was shown, though the speakers are ahead of the page, and both may have
// left it since.
pub fn toggle_hold(seen: Status) {
  @is_held = not seen.is_held
  if not @is_held { return }
  shown = seen.place.fitted(studio.piece.pattern.size)
  has_run_out = seen.is_playing and @has_ended

  // This can't wait for `keep_booking`, since by then the slip may be too near to cancel.
  if @is_playing { take_back() } else { @booked = Schedule(@place) }
  if @booked.restart_for_hold(shown, studio.piece, has_run_out) is some(start) {
    jump_to(start)
  } else if @is_playing {
    book_ahead()
  }

  if has_run_out { play() }
}

pub fn set_volume(percent: Int) {
  @volume_percent = percent
  Speakers.set_volume(F64(percent) / 100.0)
}

pub fn toggle_mute(machine: Machine) { @muted.toggle(machine) }

// Moves to the start of a lock, and goes on playing if it was.
pub fn go_to(lead: Lead) { jump_to(Phase.locked_at(studio.piece.pattern.size, lead)) }

fn jump_to(start: Phase) {
  @heard = start
  @part = 0.0
  @has_ended = false

  // Opening the speakers again wakes them, if a phone has interrupted the sound.
  if @is_playing and open_speakers() { book_from_place() }
}

pub fn listen_at(lead: Lead) {
  go_to(lead)
  if not @is_playing { play() }
}

// Sounds a note as it's placed, unless the piece is playing.
pub fn audition(pitch: Pitch) {
  claim before Speakers.book(note) { note.voice != :bell }

  if @is_playing or not open_speakers() { return }
  hertz = studio.piece.settings.scale.hertz(pitch)
  Speakers.book(Note { voice: :steady, hertz, start: Speakers.now() + notice, seconds: 0.3 })
}

fn open_speakers() -> Bool {
  if not Speakers.open() { return false }
  set_volume(@volume_percent)
  true
}

fn play() {
  @is_playing = open_speakers()
  @has_no_sound = not @is_playing
  if @has_no_sound { return }

  @has_ended = false
  hum_from(Speakers.now())
  book_from_place()
}

fn pause() {
  // The last frame may have been drawn several steps ago, and Play shouldn't repeat those.
  show_heard_step()
  @is_playing = false
  Speakers.cancel_from(Speakers.now() + notice)
  for machine in machines { Speakers.set_humming(machine, false, Speakers.now()) }
}

// The one rule for when a piece stops by itself. Either its last step has been heard, and until
// then the listener can still keep the machines going, or the ending was chosen too late to call
// off the slip out of the closing lock. A change from another tab can't call off an end that came
// while this one slept.
fn is_finished() -> Bool {
  time = time_in_the_ear()
  @booked.is_over(hidden_tab.left_playing else studio.piece, @is_held, time)
    or @booked.has_overrun(studio.piece, time)
}

// The notes that have begun ring out.
fn finish() {
  pause()
  go_to(0)
  @has_ended = true
}

fn time_in_the_ear() -> F64 { Speakers.now() - Speakers.latency() }

// Drops what was booked, and starts again from the step that's shown.
fn book_from_place() {
  Speakers.cancel_from(Speakers.now() + notice)
  @booked = Schedule(@place)
  book_ahead()
}

fn book_ahead() {
  now = Speakers.now()
  hidden_tab.catch_up(edit @booked, @is_held, now)
  hidden_tab.note_piece()

  beats = @booked.extend(studio.piece, @is_held, now)
  for beat in beats {
    Speakers.set_hum_speed(beat.phase.speed(), beat.start)
    hum_from(beat.start)
    for note in beat.notes(studio.piece, @is_held, @muted) { Speakers.book(note) }
  }
}

fn hum_from(time: F64) {
  for machine in machines { Speakers.set_humming(machine, not @muted.has(machine), time) }
}

fn take_back() {
  if @booked.retract(Speakers.now()) is some(due) { Speakers.cancel_from(due) }
}

// This goes by a timer and not by frames, which a hidden tab doesn't get.
task keep_booking {
  run while @is_playing
  restart on studio.piece, @is_held, @muted, hidden_tab.times_shown

  // The piece may have ended while the tab slept, before whatever has woken it.
  hidden_tab.catch_up(edit @booked, @is_held, Speakers.now())
  take_back()
  while not is_finished() {
    book_ahead()
    await sleep(200ms)
  }

  finish()
}

// The picture follows the sound's clock, so the two can't come apart. A frame also notices the end
// sooner than the timer would.
task follow_sound {
  run while @is_playing

  while not is_finished() {
    _ = await Window.next_frame()
    show_heard_step()
  }

  finish()
}

fn show_heard_step() {
  time = time_in_the_ear()
  beat = @booked.beat_at(time) else return
  @heard = beat.phase
  @part = beat.part_at(time)
}
