// Turns steps into times, in seconds on the speakers' clock. All three instruments take their
// times from the same beat, so a rounding error or a stall moves them together.
import ./muting { Muted }
import ./phase { Phase, can_follow }
import ./piece { Piece, Settings }
import ./score { Strike, Voice }

// Notes are booked this far ahead, since a tab that's heard in the background may only wake once a
// second.
const lookahead = 1.5

// A note that's due sooner than this is too late to book or to cancel cleanly.
pub const notice = 0.05

// The ear can be this far behind the clock, as with wireless headphones.
const longest_latency = 2.0

pub data Beat { phase: Phase, start: F64, seconds: F64 }

fn Beat.end(self) -> F64 { @start + @seconds }

// How far through the beat `time` is, from 0 to 1.
pub fn Beat.part_at(self, time: F64) -> F64 { ((time - @start) / @seconds).clamp(0.0, 1.0) }

pub data Note { voice: Voice, hertz: F64, start: F64, seconds: F64, level: F64 = 1.0 }

pub fn Beat.notes(self, piece: Piece, is_held: Bool, muted: Muted) -> List<Note> {
  // Each strike that's audible becomes one note, for the same instrument and at the same pitch.
  spec due = muting.audible(piece, @phase, muted)
  claim result.size == due.size
  claim every i, note in result {
    note.voice == due[i].voice and identical(note.hertz, piece.settings.scale.hertz(due[i].pitch))
  }

  // Strikes on the same tick get the very same time, so rounding can't part them.
  claim every i, note in result {
    every j, other in result {
      if due[i].tick == due[j].tick { identical(note.start, other.start) }
    }
  }

  // Whatever is muted, the bell never rings a note by itself.
  claim every note in result {
    any other in result {
      other.voice != :bell
        and identical(other.hertz, note.hertz)
        and identical(other.start, note.start)
    }
  }

  // No generator's note is turned down, which could leave the bell on one that isn't sounding.
  claim every note in result { note.voice == :bell or note.level == 1.0 }

  // A mute decides which strikes become notes, and has no say in when they start or how they sound.
  claim every i, note in result { identical(note, @note_for(due[i], piece, is_held)) }

  muting.audible(piece, @phase, muted).map(strike => @note_for(strike, piece, is_held))
}

fn Beat.note_for(self, strike: Strike, piece: Piece, is_held: Bool) -> Note {
  tick_seconds = @seconds / F64(@phase.ticks_per_step())
  Note {
    voice: strike.voice,
    hertz: piece.settings.scale.hertz(strike.pitch),
    start: @start + F64(strike.tick) * tick_seconds,
    seconds: @seconds,
    level: if strike.voice == :bell { score.swell(piece, @phase, is_held) } else { 1.0 },
  }
}

// The beats that have been booked, in order.
pub type Schedule { opening: Phase, beats: List<Beat> = [] }
  // However often beats are taken back and booked again, no step is lost or repeated.
  claim every i in 1..@beats.size { goes_on(@beats[i - 1].phase, @beats[i].phase) }

// A step leads to the next, unless the pattern has changed length, which restarts the alignment.
spec fn goes_on(before: Phase, after: Phase) -> Bool {
  if after.size == before.size {
    can_follow(before, after)
  } else {
    after == before.fitted(after.size)
  }
}

// The step that the listener's choices call for, after `before`. It's none at the end.
spec fn chosen_step(before: Phase, piece: Piece, is_held: Bool) -> Phase? {
  Settings { linger_loops, drift, ending, .. } = piece.settings
  if before.size != piece.pattern.size { return before.fitted(piece.pattern.size) }
  spec goal = piece.goal_from(before.lead)
  if is_held { return before.next(none, drift, goal) }
  spec stop = piece.stops[before.lead]
  spec after =
    before.next(if stop.lingers { stop.own_loops else linger_loops } else { 2 }, drift, goal)
  spec leaves_unison = before.lead == 0 and after.stage is :slipping(0, _, _)
  if ending == :end_at_unison and leaves_unison and before.lap != :first { none } else { after }
}

spec fn keeps_time(before: Beat, after: Beat, now: F64) -> Bool {
  spec due = before.start + before.seconds
  due < now or identical(after.start, due)
}

pub fn Schedule.new(opening: Phase) -> Schedule { Schedule { opening } }

// Books beats until the lookahead is full or the piece ends, and returns the new ones.
pub fn Schedule.extend(edit self, piece: Piece, is_held: Bool, now: F64) -> List<Beat> {
  // The new beats go on from the last that was booked, and follow the listener's choices.
  claim if result.first() is some(first) { first.phase == (old self).coming(piece, is_held) }
  claim every i in 1..result.size {
    result[i].phase == chosen_step(result[i - 1].phase, piece, is_held)
  }

  // While Hold is on, they never get past one lock.
  claim if is_held {
    every beat in result {
      beat.phase.lock_after(0) == (old self).coming(piece, true)?.lock_after(0)
    }
  }

  // Each lasts for a step at the chosen tempo. There's a gap only before one that's overdue.
  claim every beat in result { identical(beat.seconds, 60.0 / F64(piece.settings.tempo)) }
  claim if (old @beats).last() is some(last) and result.first() is some(first) {
    keeps_time(last, first, now)
  }

  claim every i in 1..result.size { keeps_time(result[i - 1], result[i], now) }

  // Booking nothing would keep those claims, so it mustn't stop short, except at the end.
  claim not ((@beats.last()?.end() else now) < now + lookahead) or @coming(piece, is_held) is none

  // It forgets only the oldest beats, and never the latest.
  spec all = old @beats + result
  claim @beats.size <= all.size and identical(@beats[..], all[all.size - @beats.size..])
  claim @beats.is_empty() == all.is_empty() and @opening == old @opening

  var added = List<Beat>()
  while (@beats.last()?.end() else now) < now + lookahead {
    invariant identical(@beats[..], old @beats + added) and @opening == old @opening

    beat = @following(piece, is_held, now) else break
    @beats.push(beat)
    added.push(beat)
  }

  @forget_old(now)
  added
}

// One old beat always stays, so that there's a place to go on from if the rest are taken back.
fn Schedule.forget_old(edit self, now: F64) {
  @beats.remove_range(0, @beats.find_last_where(beat => beat.start < now - longest_latency) else 0)
}

spec fn Schedule.coming(self, piece: Piece, is_held: Bool) -> Phase? {
  last = @beats.last() else return @opening.fitted(piece.pattern.size)
  chosen_step(last.phase, piece, is_held)
}

fn Schedule.following(self, piece: Piece, is_held: Bool, now: F64) -> Beat? {
  claim result?.phase == @coming(piece, is_held)
  claim if @beats.last() is some(last) and result is some(beat) { goes_on(last.phase, beat.phase) }

  seconds = piece.step_seconds()
  last = @beats.last()
    else return Beat { phase: @opening.fitted(piece.pattern.size), start: now + notice, seconds }

  // After a stall, or an end that's called off late, the music goes on from where it stopped, and
  // doesn't rush to catch up.
  start = if last.end() < now { now + notice } else { last.end() }
  Beat { phase: try piece.step_after(last.phase, is_held), start, seconds }
}

// Goes through the beats that fell due while the page was asleep, and returns how many there were.
// They're never booked, but `extend` then finds no stall, so the next comes when it would have.
pub fn Schedule.pass_missed(edit self, piece: Piece, is_held: Bool, now: F64) -> Int {
  // It's that many steps on from where it was, by the listener's choices and with no gap.
  claim identical(@beats.last(), played_on((old @beats).last(), result, piece, is_held))

  // It doesn't stop short, except at the end, and passes nothing that's still in time to book.
  claim if @beats.last() is some(last) {
    not (last.end() < now + notice) or @coming(piece, is_held) is none
  }

  claim identical(self, old self) or (@beats.last() is some(last) and last.start < now + notice)

  var passed = 0
  while @beats.last() is some(last) and last.end() < now + notice {
    invariant passed >= 0
      and identical(@beats.last(), played_on((old @beats).last(), passed, piece, is_held))
    invariant identical(self, old self)
      or (@beats.last() is some(latest) and latest.start < now + notice)

    beat = @following(piece, is_held, last.end()) else break
    @beats.push(beat)
    @forget_old(now)
    passed += 1
  }

  passed
}

spec fn played_on(from: Beat?, steps: Int, piece: Piece, is_held: Bool) -> Beat? {
  if steps <= 0 { return from }
  spec before = try played_on(from, steps - 1, piece, is_held)
  Beat {
    phase: try chosen_step(before.phase, piece, is_held),
    start: before.start + before.seconds,
    seconds: 60.0 / F64(piece.settings.tempo),
  }
}

// Takes back the beats that haven't begun, so that a change is heard at once. Returns when the
// first of them was due.
pub fn Schedule.retract(edit self, now: F64) -> F64? {
  // It keeps the beats up to the first that can still be canceled.
  spec before = old @beats
  claim @beats.size <= before.size and identical(@beats[..], before[..@beats.size])
  claim not @beats.any(beat => beat.start >= now + notice)
  claim identical(result, before.get(@beats.size)?.start)
  claim if result is some(due) { due >= now + notice }

  // Even if every beat is taken back, it still knows where to begin.
  claim @opening == old @opening

  first = try @beats.find_where(beat => beat.start >= now + notice)
  due = @beats[first].start
  @beats.truncate(first)
  due
}

// Where the machines have to start again for Hold to keep the lock that the page names, which is
// none unless the booked beats have left it, or the piece `has_ended` since it was shown. Take back
// what can still be canceled first.
pub fn Schedule.restart_for_hold(self, shown: Phase, piece: Piece, has_ended: Bool) -> Phase? {
  require shown.size == piece.pattern.size

  // Either way, the listener gets the lock that's shown, or the one that a slip is shown nearing.
  spec named = if shown.stage is :slipping(_, _, goal) { goal } else { shown.lead }
  spec lap = if shown.stage is :slipping(_, _, 0) { shown.lap.next() } else { shown.lap }
  spec bound_for = @coming(piece, true)?.lock_after(0)
  claim (result is none) == (not has_ended and bound_for?.lead == named and bound_for?.lap == lap)

  // It starts again from the top, with its loops behind it.
  claim if result is some(start) {
    start.size == shown.size
      and start.lead == named
      and start.lap == lap
      and start.step == 0
      and start.stage == :locked(piece.loops_at(named))
  }

  // The lead alone wouldn't tell, since a slip may go from unison to unison.
  latest = @beats.last()?.phase else @opening
  if not has_ended and latest.fitted(shown.size).lock_after(0) == shown.lock_after(0) {
    return none
  }

  shown.lock_after(piece.loops_at(shown.lock_lead()))
}

// Whether the piece has ended, and its last step is over by `time`.
pub fn Schedule.is_over(self, piece: Piece, is_held: Bool, time: F64) -> Bool {
  claim result
    == (@coming(piece, is_held) is none
      and @beats.last() is some(last)
      and last.start + last.seconds <= time)

  last = @beats.last() else return false
  last.end() <= time and piece.step_after(last.phase, is_held) is none
}

// Whether the machines have slipped out of the closing lock since `time`, as they do if the ending
// is chosen too late. Take back what can still be canceled first.
pub fn Schedule.has_overrun(self, piece: Piece, time: F64) -> Bool {
  for i in 1..@beats.size {
    (before, after) = (@beats[i - 1].phase, @beats[i].phase)
    if piece.is_closing(before) and not after.is_locked() and @beats[i].start > time { return true }
  }

  false
}

pub fn Schedule.beat_at(self, time: F64) -> Beat? { @beats.last_where(beat => beat.start <= time) }
