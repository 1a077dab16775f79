// Plays the piece, and knows where it has got to.
import ./muting { Machine, Muted, machines }
import ./pattern { Lead, Pitch }
import ./phase { Phase }
import ./piece { Piece }
import ./schedule { Note, Schedule, notice }
import ./speakers { Speakers }
import ./studio

pub var is_playing = false

// While this is on, a lock doesn't end.
pub var is_held = false

pub var has_no_sound = false
pub var volume_percent = 80

// Like the volume, this is no part of the piece.
pub var muted = Muted {}

// The step that's being heard, and how far through it we are.
var heard = Phase.locked_at(studio.piece.pattern.size, 0)
pub live place = @heard.fitted(studio.piece.pattern.size)
pub var part = 0.0

pub live gap = @place.gap(@part)

var booked = Schedule(@heard)

// The piece that was last booked, if the tab has been hidden since. A browser may let a hidden tab
// sleep for as long as it likes, if it's silent, and the music has to go on without it.
var left_playing: Piece? = none

// Whether it's waiting at the opening because the piece came to its end.
var has_ended = false

// What the bar says. A press goes by the one that was `seen` as it began.
pub data Status { place: Phase, is_playing: Bool, is_held: Bool }

pub live status = Status { place: @place, is_playing: @is_playing, is_held: @is_held }

pub fn toggle_play(seen: Status) {
  if seen.is_playing != @is_playing { return }
  if @is_playing { pause() } else { play() }
}

// Hold keeps the lock that was shown, though the speakers are ahead of the page, and both may have
// left it since.
pub fn toggle_hold(seen: Status) {
  @is_held = not seen.is_held
  if not @is_held { return }
  shown = seen.place.fitted(studio.piece.pattern.size)

  if seen.is_playing and @has_ended {
    jump_to(shown.lock_after(studio.piece.loops_at(shown.lock_lead())))
    return play()
  }

  // This can't wait for `keep_booking`, since by then the slip may be too near to cancel.
  if @is_playing { take_back() } else { @booked = Schedule(@place) }
  if @booked.restart_for_hold(shown, studio.piece) is some(start) {
    jump_to(start)
  } else if @is_playing {
    book_ahead()
  }
}

pub fn set_volume(percent: Int) {
  @volume_percent = percent
  Speakers.set_volume(F64(percent) / 100.0)
}

pub fn toggle_mute(machine: Machine) { @muted.toggle(machine) }

// Moves to the start of a lock, and goes on playing if it was.
pub fn go_to(lead: Lead) { jump_to(Phase.locked_at(studio.piece.pattern.size, lead)) }

fn jump_to(start: Phase) {
  @heard = start
  @part = 0.0
  @has_ended = false
  if @is_playing { play() }
}

pub fn listen_at(lead: Lead) {
  go_to(lead)
  if not @is_playing { play() }
}

// Sounds a note as it's placed, unless the generators are about to play it anyway.
pub fn audition(pitch: Pitch) {
  claim before Speakers.book(note) { note.voice != :bell }

  if @is_playing or not open_speakers() { return }
  hertz = studio.piece.settings.scale.hertz(pitch)
  Speakers.book(Note { voice: :steady, hertz, start: Speakers.now() + notice, seconds: 0.3 })
}

fn open_speakers() -> Bool {
  if not Speakers.open() { return false }
  set_volume(@volume_percent)
  true
}

fn play() {
  was_playing = @is_playing
  @is_playing = open_speakers()
  @has_no_sound = not @is_playing
  if @has_no_sound { return }

  @has_ended = false
  Speakers.cancel_from(Speakers.now() + notice)
  if not was_playing { hum_from(Speakers.now()) }
  @booked = Schedule(@place)
  book_ahead()
}

fn pause() {
  // The last frame may have been drawn several steps ago, and Play shouldn't repeat those.
  catch_up()
  @is_playing = false
  Speakers.cancel_from(Speakers.now() + notice)
  for machine in machines { Speakers.set_humming(machine, false, Speakers.now()) }
}

// The notes that have begun ring out.
fn finish() {
  pause()
  go_to(0)
  @has_ended = true
}

// Until the last step has been heard, the listener can still keep the machines going.
fn is_over() -> Bool { @booked.is_over(studio.piece, @is_held, time_in_the_ear()) }

fn time_in_the_ear() -> F64 { Speakers.now() - Speakers.latency() }

fn book_ahead() {
  now = Speakers.now()
  if @left_playing is some(piece) { _ = @booked.pass_missed(piece, @is_held, now) }
  @left_playing = if Window.is_visible() { none } else { studio.piece }

  beats = @booked.extend(studio.piece, @is_held, now)
  for beat in beats {
    Speakers.set_hum_speed(beat.phase.speed(), beat.start)
    hum_from(beat.start)
    for note in beat.notes(studio.piece, @is_held, @muted) { Speakers.book(note) }
  }
}

fn hum_from(time: F64) {
  for machine in machines { Speakers.set_humming(machine, not @muted.has(machine), time) }
}

fn take_back() {
  if @booked.retract(Speakers.now()) is some(due) { Speakers.cancel_from(due) }
}

// This goes by a timer and not by frames, which a hidden tab doesn't get.
task keep_booking {
  run while @is_playing
  restart on studio.piece, @is_held, @muted

  // A change from another tab has no say in what went before it.
  if @left_playing is some(piece) {
    _ = @booked.pass_missed(piece, @is_held, Speakers.now())
    if @booked.is_over(piece, @is_held, time_in_the_ear()) { return finish() }
  }

  take_back()
  while not (is_over() or @booked.has_overrun(studio.piece, time_in_the_ear())) {
    book_ahead()
    await sleep(200ms)
  }

  finish()
}

// The next timer may be a minute away as the tab is hidden, or as it comes back.
task watch_tab {
  run while @is_playing

  loop {
    await Window.wait_for(["visibilitychange"])
    if Window.is_visible() { keep_booking.restart() } else { @left_playing = studio.piece }
  }
}

// The picture follows the sound's clock, so the two can't come apart.
task follow_sound {
  run while @is_playing

  while not is_over() {
    _ = await Window.next_frame()
    catch_up()
  }

  finish()
}

fn catch_up() {
  time = time_in_the_ear()
  beat = @booked.beat_at(time) else return
  @heard = beat.phase
  @part = beat.part_at(time)
}
