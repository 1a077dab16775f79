import ./muting { Machine }
import ./pattern { Pitch, written }
import ./piece { Settings }
import ./speakers { is_canceled }
import ./tunes { Tune }

fn slow_piece() -> Piece { Piece(written("18.5"), settings: Settings { tempo: 120 }) }

fn timetable(beats: [Beat]) -> List<Text> {
  beats.map(beat => "{beat.phase.step} at {beat.start.to_fixed(2)}")
}

test "each beat is booked once, a step after the one before" {
  var schedule = Schedule(Phase.locked_at(4, 0))
  expect timetable(schedule.extend(slow_piece(), false, 0.0))
    == ["0 at 0.05", "1 at 0.55", "2 at 1.05"]
  expect timetable(schedule.extend(slow_piece(), false, 0.0)) == []
  expect timetable(schedule.extend(slow_piece(), false, 1.0)) == ["3 at 1.55", "0 at 2.05"]
  expect schedule.beat_at(0.0) is none and schedule.beat_at(1.0)?.phase.step == 1
}

test "after a stall it goes on from the next step, and books nothing in the past" {
  var schedule = Schedule(Phase.locked_at(4, 0))
  _ = schedule.extend(slow_piece(), false, 0.0)
  expect timetable(schedule.extend(slow_piece(), false, 60.0))
    == ["3 at 60.05", "0 at 60.55", "1 at 61.05"]
}

test "a change just after a stall doesn't lose the place" {
  var schedule = Schedule(Phase.locked_at(4, 0))
  _ = schedule.extend(slow_piece(), false, 0.0)
  _ = schedule.extend(slow_piece(), false, 60.0)
  _ = schedule.retract(60.0)
  expect timetable(schedule.extend(slow_piece(), false, 60.0))[0] == "3 at 60.05"
}

test "a new tempo begins with the first beat that was taken back" {
  var schedule = Schedule(Phase.locked_at(4, 0))
  _ = schedule.extend(slow_piece(), false, 0.0)
  expect schedule.retract(0.2) == 0.55
  expect timetable(schedule.extend(Piece(written("18.5")), false, 0.2))[..2]
    == ["1 at 0.55", "2 at 0.75"]
}

type Meddling =
  | place(u8, Pitch)
  | choose(Tune)
  | skip(u8)
  | lengthen
  | shorten
  | set(Settings)
  | hold
  | mute(Machine)
  | wait(u8)

test "whatever is changed in mid-play, no step is lost and the bell only doubles a generator" (
  changes: List<Meddling>,
) {
  var piece = slow_piece(), is_held = false, muted = Muted {}, now = 0.0
  var schedule = Schedule(Phase.locked_at(4, 0)), booked = List<Note>(), beats = List<Beat>()
  for change in changes {
    match change {
      :place(step, pitch) => piece.toggle_note(Int(step) % piece.pattern.size, pitch)
      :choose(tune) => for lead in 0..piece.pattern.size { piece.toggle_tune(lead, tune) }
      :skip(lead) => piece.toggle_skip(1 + Int(lead) % (piece.pattern.size - 1))
      :lengthen => piece.add_step()
      :shorten => piece.remove_step()
      :set(settings) => piece.settings = settings
      :hold => is_held = not is_held
      :mute(machine) => muted.toggle(machine)
      :wait(hundredths) => now += F64(hundredths) / 100.0
    }

    if schedule.retract(now) is some(due) {
      booked.retain(note => not is_canceled(note.start, due))
      beats.retain(beat => not is_canceled(beat.start, due))
    }

    for beat in schedule.extend(piece, is_held, now) {
      expect beat.start >= now
      if beat.phase.stage is :slipping(0, _, goal) {
        ahead = beat.phase.lead + 1
        expect goal
          == (piece.stops[ahead..].find_where(stop => not stop.is_skipped).map(at => ahead + at)
            else 0)
      }

      booked.append(beat.notes(piece, is_held, muted))
      beats.push(beat)
    }
  }

  // A long wait is a stall, which may leave a gap in time but never in the steps.
  for i in 1..beats.size {
    (before, after) = (beats[i - 1].phase, beats[i].phase)
    expect beats[i].start >= beats[i - 1].start + beats[i - 1].seconds
    if after.size == before.size {
      expect after.step == (before.step + 1) % after.size
      expect after.lead == if after.is_locked() { before.lock_lead() } else { before.lead }
    } else {
      expect after.step == 0 and after.stage == :locked(0)
      expect (after.lead, after.lap)
        == if before.lead < after.size { (before.lead, before.lap) } else { (0, :first) }
    }
  }

  for note in booked {
    together = booked.filter(other => other.start == note.start)
    expect together.count(other => other.voice == note.voice) == 1
    expect together.any(other => other.voice != :bell and other.hertz == note.hertz)
  }
}
