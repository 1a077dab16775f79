// A slow, plain model of what the listener hears. It books nothing ahead, but decides each step
// just before it's due. It has no ticks, and works out the tunes for itself, so it must never call
// phase, tunes, score, muting or schedule.
import ../pattern { Pitch }
import ../piece { Piece }
import ../score { Voice }

// A change is heard from the first step that's at least this many seconds away.
const reaction = 0.05

pub data Sound { voice: Voice, hertz: F64, start: F64 }

// Which generators hum between two times.
pub data Humming { voices: List<Voice>, start: F64, end: F64 }

// `count` is how many steps of this lock or slip have gone before. `slip` is none at a lock,
// and `gain` is 0. `laps` is how often a slip has led to unison.
data Place { size: Int, lead: Int, count: Int = 0, slip: Int? = none, gain: Int = 0, laps: Int = 0 }

// The start of this lock, or of the one that this slip leads to.
fn Place.lock(self) -> Place {
  Place { size: @size, lead: (@lead + @gain) % @size, laps: @laps + (@lead + @gain) / @size }
}

fn Place.resized(self, size: Int) -> Place {
  if size == @size {
    self
  } else if @lead < size {
    Place { size, lead: @lead, laps: @laps }
  } else {
    Place { size, lead: 0 }
  }
}

pub type PlainPlayer {
  pub piece: Piece,
  // How far the ear is behind the speakers, in seconds.
  lag: F64,
  pub readonly is_held: Bool = false,
  pub readonly is_playing: Bool = false,
  pub readonly sounds: List<Sound> = [],
  pub readonly hum_speeds: List<(F64, F64)> = [],
  pub readonly hums: List<Humming> = [],
  muted: Set<Voice> = Set(),
  now: F64 = 0.0,
  next_due: F64 = 0.0,
  // Where Play would start, where it last did, and the steps since then with their times.
  bookmark: Place,
  opening: Place,
  steps: List<(F64, Place)> = [],
  // What the page showed as Hold went down, if it was playing.
  pressed_at: Place? = none,
}

pub fn PlainPlayer.new(piece: Piece, lag: F64) -> PlainPlayer {
  unison = Place { size: piece.pattern.size, lead: 0 }
  PlainPlayer { piece, lag, bookmark: unison, opening: unison }
}

pub fn PlainPlayer.play(edit self) {
  @fall_silent()
  if not @is_playing { @hum(@now, @now + reaction) }
  @is_playing = true
  @opening = @bookmark.resized(@piece.pattern.size)
  @steps.clear()
  @next_due = @now + reaction
}

// Play will go on from the step that was in the ear.
pub fn PlainPlayer.pause(edit self) {
  @fall_silent()
  @end_hums(@now)
  @is_playing = false
  for (start, place) in @steps {
    if start <= @now - @lag { @bookmark = place }
  }
}

pub fn PlainPlayer.jump(edit self, lead: Int) {
  @bookmark = Place { size: @piece.pattern.size, lead }
  if @is_playing { @play() }
}

// `named` is the lock that the page names as Hold goes down.
pub fn PlainPlayer.press_hold(edit self, named: Int, is_shown_locked: Bool) {
  @pressed_at = none
  if not @is_playing { return }

  // The page may be a frame behind the ear.
  size = @piece.pattern.size
  var shown = @opening.resized(size)
  for (start, heard) in @steps {
    place = heard.resized(size)
    fits = place.lock().lead == named and (place.slip is none) == is_shown_locked
    if fits and start <= @now - @lag { shown = place }
  }

  expect shown.lock().lead == named
  @pressed_at = shown
}

// If the machines have left that lock by the time that Hold lifts, or have come to the end, they
// start it again, with all of its loops behind them.
pub fn PlainPlayer.lift_hold(edit self) {
  @is_held = true
  shown = @pressed_at.take() else return
  if @is_playing and not @has_left(shown) { return }
  @bookmark = Place { ..shown.lock(), count: @loops_at(shown.lock().lead) * shown.size }
  @play()
}

pub fn PlainPlayer.let_go(edit self) { @is_held = false }

pub fn PlainPlayer.toggle_mute(edit self, voice: Voice) {
  if @muted.has(voice) { _ = @muted.swap_remove(voice) } else { _ = @muted.add(voice) }
}

pub fn PlainPlayer.audition(edit self, pitch: Pitch?) {
  if not @is_playing { @sound(:steady, pitch, @now + reaction) }
}

pub fn PlainPlayer.wait_until(edit self, now: F64) {
  @now = now
  while @is_playing and @next_due < now + reaction { @play_step(@next_place() else return) }
}

// Call this after each press, since it may have brought the end on or called it off.
pub fn PlainPlayer.reconsider(edit self) {
  if not @is_playing { return }
  if @next_due < @now and @next_place() is not none { @next_due = @now + reaction }

  // A slip that the ear hasn't reached mustn't lead out of the closing lock.
  heard = @steps.count(((start, _)) => start <= @now - @lag)
  unheard = @steps[max(0, heard - 1)..].map(((_, place)) => place)
  closing = unheard.find_where(place => @is_closing(place)) else return
  if unheard[closing..].any(place => place.slip is not none) { @finish() }
}

pub fn PlainPlayer.has_heard_the_end(self) -> Bool {
  @is_playing and @next_place() is none and @next_due <= @now - @lag
}

pub fn PlainPlayer.finish(edit self) {
  @pause()
  @jump(0)
}

fn PlainPlayer.is_closing(self, place: Place) -> Bool {
  @piece.settings.ending == :end_at_unison
    and place.slip is none
    and place.lead == 0
    and place.laps > 0
}

fn PlainPlayer.has_left(self, place: Place) -> Bool {
  latest = @steps.last()?.1 else @opening
  latest.resized(place.size).lock() != place.lock()
}

fn PlainPlayer.fall_silent(edit self) {
  end = @now + reaction
  @sounds.retain(sound => sound.start < end)
  @hum_speeds.retain(((start, _)) => start < end)
  @end_hums(end)
}

fn PlainPlayer.hum(edit self, start: F64, end: F64) {
  voices = [Voice.steady, Voice.drifting].filter(voice => not @muted.has(voice))
  @hums.push(Humming { voices, start, end })
}

fn PlainPlayer.end_hums(edit self, end: F64) {
  @hums.retain(hum => hum.start < end)
  for edit hum in @hums { hum.end = min(hum.end, end) }
}

fn PlainPlayer.loops_at(self, lead: Int) -> Int {
  if not @piece.stops[lead].lingers { return 2 }
  @piece.stops[lead].own_loops else @piece.settings.linger_loops
}

fn PlainPlayer.next_place(self) -> Place? {
  size = @piece.pattern.size
  (_, last) = @steps.last() else return @opening.resized(size)
  if last.size != size { return last.resized(size) }

  count = last.count + 1
  if last.slip == count { return last.lock() }

  loops = @loops_at(last.lead)
  if last.slip is none and not @is_held and count % size == 0 and count >= loops * size {
    if @is_closing(last) { return none }
    var slip = size
    while slip < @piece.settings.drift.steps { slip += size }
    var gain = 1
    while @piece.stops[(last.lead + gain) % size].is_skipped { gain += 1 }
    return Place { ..last, count: 0, slip, gain }
  }

  Place { ..last, count }
}

fn PlainPlayer.play_step(edit self, place: Place) {
  Place { size, lead, count, slip, gain, .. } = place
  (start, seconds) = (@next_due, 60.0 / F64(@piece.settings.tempo))
  pattern = copy @piece.pattern
  @steps.push((start, place))
  @next_due += seconds
  @hum(start, @next_due)
  steady = @unless_muted(:steady, pattern[count % size])
  @sound(:steady, steady, start)

  length = slip else {
    drifting = @unless_muted(:drifting, pattern[(count + lead) % size])
    @sound(:drifting, drifting, start)
    rung = bell(@piece, lead, count % size)
    if rung == steady or rung == drifting { @sound(:bell, rung, start) }
    @hum_speeds.push((start, 1.0))
    return
  }

  // The drifting generator spreads its extra steps evenly over the slip.
  @hum_speeds.push((start, F64(length + gain) / F64(length)))
  for nth in 0..length + gain {
    if nth * length / (length + gain) != count { continue }
    late = F64(nth * length) / F64(length + gain) - F64(count)
    @sound(
      :drifting,
      @unless_muted(:drifting, pattern[(lead + nth) % size]),
      start + late * seconds,
    )
  }
}

fn PlainPlayer.unless_muted(self, voice: Voice, note: Pitch?) -> Pitch? {
  if @muted.has(voice) { none } else { note }
}

fn PlainPlayer.sound(edit self, voice: Voice, note: Pitch?, start: F64) {
  pitch = note else return
  @sounds.push(Sound { voice, hertz: @piece.settings.scale.hertz(pitch), start })
}

fn bell(piece: Piece, lead: Int, step: Int) -> Pitch? {
  pattern = piece.pattern
  (steady, drifting) = (pattern[step], pattern[(step + lead) % pattern.size])
  sounding = [steady, drifting].filter_map(note => note)
  written = pattern.filter_map(note => note)
  middle = F64((try written.min()) + (try written.max())) / 2.0
  match try piece.stops[lead].tune {
    :high => sounding.filter(pitch => F64(pitch) >= middle).max()
    :low => sounding.filter(pitch => F64(pitch) < middle).min()
    :doubled => if steady == drifting { steady } else { none }
  }
}
