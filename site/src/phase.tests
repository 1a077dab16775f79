fn after(steps: Int, lock_loops: Loops? = 2, stride: Int = 1) -> Phase {
  var phase = Phase.locked_at(5, 0)
  for _ in 0..steps {
    phase = phase.next(lock_loops, :brisk, (phase.lead + stride) % 5)
  }

  phase
}

test "a lock lasts for its loops, and a slip is rounded up to whole ones" {
  expect after(9).stage == :locked(1)
  expect after(10).stage == :slipping(0, 25, 1)
  expect after(34).stage == :slipping(24, 25, 1)
  expect after(35) == Phase.locked_at(5, 1)
}

test "after as many slips as there are steps, they're back in unison" {
  expect after(5 * 35) == Phase { ..Phase.locked_at(5, 0), lap: :even }
}

test "a lock with no limit never slips" {
  expect after(1000, lock_loops: none).stage == :locked(max_loops)
}

test "a lock that has outstayed a new limit finishes its loop, and then slips" {
  expect after(98, lock_loops: none).next(2, :brisk, 1).is_locked()
  expect after(99, lock_loops: none).next(2, :brisk, 1).stage == :slipping(0, 25, 1)
}

test "the drifting generator comes a tick earlier on each step of a slip" {
  expect after(10).ticks_per_step() == 26
  expect after(10).drifting_hits() == [Hit { step: 0, tick: 0 }, Hit { step: 1, tick: 25 }]
  expect after(11).drifting_hits() == [Hit { step: 2, tick: 24 }]
  expect after(34).drifting_hits() == [Hit { step: 0, tick: 1 }]
}

test "the gap that's drawn grows smoothly from one lock to the next" {
  expect after(10).gap(0.0) == 0.0
  expect after(22).gap(0.5) == 0.5
  expect after(34).gap(1.0) == 1.0 and after(35).gap(0.7) == 1.0
}

test "a change of length restarts the alignment, or unison if that no longer exists" {
  expect after(50).fitted(5) == after(50)
  expect after(50).fitted(6) == Phase.locked_at(6, 1)
  expect Phase.locked_at(5, 4).fitted(4) == Phase.locked_at(4, 0)
}

test "after a thousand slips, the drifting generator has played just a thousand more steps" {
  var phase = Phase.locked_at(each(4, 7, 16), 0), steady = 0, drifting = 0, slips = 0
  while slips < 1000 {
    steady += 1
    drifting += phase.drifting_hits().size
    was_locked = phase.is_locked()
    phase = phase.next(1 + slips % 3, Drift.all[slips / 3 % 3], (phase.lead + 1) % phase.size)
    if phase.is_locked() and not was_locked { slips += 1 }
    if phase.is_locked() {
      expect drifting - steady == slips and phase.lead == slips % phase.size
    }
  }
}

test "a slip to a far goal takes the usual time, and is drawn at its true pace" {
  expect after(34, stride: 3).stage == :slipping(24, 25, 3)
  expect after(35, stride: 3) == Phase.locked_at(5, 3)
  expect after(22, stride: 3).gap(0.5) == 1.5 and after(22, stride: 3).speed() == 28.0 / 25.0
  expect after(34, stride: 5).gap(1.0) == 5.0
}

test "however far a slip goes, the drifting generator plays each step once, at one even pace" {
  (size, drift) = (each(4..17), each(Drift.brisk, Drift.gentle, Drift.glacial))
  length = drift.slip_steps(size)
  for lead in 0..size {
    for gain in 1..=size - lead {
      goal = (lead + gain) % size
      var phase = Phase { size, step: 0, lead, stage: :slipping(0, length, goal) }, played = 0
      for beat in 0..length {
        for hit in phase.drifting_hits() {
          expect hit.step == (lead + played) % size
          expect beat * (length + gain) + hit.tick == played * length
          played += 1
        }

        phase = phase.next(2, :brisk, 0)
      }

      expect played == length + gain and phase.is_locked() and phase.lead == goal
    }
  }
}
