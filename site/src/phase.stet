// Where the two generators are, and how one gains on the other. It's all whole numbers, so there's
// no rounding error to build up.
//
// The steady generator is the clock. During a slip of 48 steps that gains 3, the drifting one plays
// 51, so each step is cut into 51 ticks, and the drifting generator strikes on every 48th.
import ./pattern { Lead, max_steps, min_steps }

pub type LoopSize = Int where min_steps <= it <= max_steps

// The fewest steps that a slip takes, however far it goes.
pub table Drift | title: Str | steps: SlipSteps {
  brisk         | "Brisk"    | 24
  gentle        | "Gentle"   | 48
  glacial       | "Glacial"  | 144
}

pub type SlipSteps = Int where 24 <= it < 144 + max_steps

// A slip is rounded up to whole loops, so that each lock begins at the top of the pattern.
pub fn Drift.slip_steps(self, size: LoopSize) -> SlipSteps {
  claim result % size == 0 and @steps <= result < @steps + size

  @steps.ceil_div(size) * size
}

// The longest stay that can be asked for. A lock that's held for longer stops counting here.
pub const max_loops = 16

pub type Loops = Int where 0 <= it <= max_loops

pub type Stage = locked(loops_done: Loops) | slipping(done: Size, length: SlipSteps, goal: Lead)

// A new lap begins when a slip leads to unison, and a jump goes back to the first. Later laps only
// have to be told from the first and from their neighbors, so there's no count to overflow.
pub type Lap = first | even | odd

pub fn Lap.next(self) -> Lap {
  claim result != :first and result != self

  if self == :even { :odd } else { :even }
}

// One step of the steady generator. During a slip, `lead` is the alignment that's being left.
pub type Phase {
  pub readonly size: LoopSize,
  pub readonly step: Size,
  pub readonly lead: Lead,
  pub readonly stage: Stage,
  pub readonly lap: Lap = :first,
}
  claim @step < @size and @lead < @size
  claim if @stage is :slipping(done, length, goal) {
    done < length and (goal == 0 or @lead < goal < @size)
  }
  // A slip fills whole loops, so it begins and ends at the top of the pattern.
  claim if @stage is :slipping(done, length, _) { done % @size == @step and length % @size == 0 }

pub fn Phase.locked_at(size: LoopSize, lead: Lead) -> Phase {
  claim result.size == size and result.lead == lead % size and starts_a_lock(result)
  claim result.lap == :first

  Phase { size, step: 0, lead: lead % size, stage: :locked(0) }
}

pub spec fn starts_a_lock(phase: Phase) -> Bool { phase.step == 0 and phase.stage == :locked(0) }

pub fn Phase.is_locked(self) -> Bool { @stage is :locked(_) }

// Whether this is a lock in unison that a slip led to, and not the opening.
pub fn Phase.has_come_round(self) -> Bool { @is_locked() and @lead == 0 and @lap != :first }

// A slip may go any distance, but never past unison.
pub fn Phase.can_head_for(self, goal: Lead) -> Bool { goal == 0 or @lead < goal < @size }

// The alignment of this lock, or in a slip, of the lock that's coming.
pub fn Phase.lock_lead(self) -> Lead {
  if @stage is :slipping(_, _, goal) { goal } else { @lead }
}

// The top of the pattern at this lock, or at the one that's coming, once it has had `loops_done`
// loops. It differs between one visit to an alignment and the next.
pub fn Phase.lock_after(self, loops_done: Loops) -> Phase {
  lap = if @stage is :slipping(_, _, 0) { @lap.next() } else { @lap }
  Phase { size: @size, step: 0, lead: @lock_lead(), stage: :locked(loops_done), lap }
}

// How many steps this slip gains in all. One from unison to unison gains a whole loop.
pub fn Phase.gain(self) -> Int {
  claim (@lead + result) % @size == @lock_lead()
  claim if @is_locked() { result == 0 } else { 1 <= result <= @size }

  :slipping(_, _, goal) = @stage else return 0
  if goal == 0 { @size - @lead } else { goal - @lead }
}

// If the pattern has changed length, the generators start this alignment again, or the opening if
// it has gone.
pub fn Phase.fitted(self, size: LoopSize) -> Phase {
  claim result.size == size and if @lead < size { result.lead == @lead and result.lap == @lap }
  claim if size == @size { result == self } else { starts_a_lock(result) }

  // It never puts the listener at an alignment that the machines didn't slip to.
  claim result.lead == @lead or (result.lead == 0 and not result.has_come_round())

  if size == @size {
    self
  } else if @lead < size {
    Phase { ..Phase.locked_at(size, @lead), lap: @lap }
  } else {
    Phase.locked_at(size, 0)
  }
}

// Removing steps ends in the same place, whether they're noticed one by one or all at once.
pub proof fn shortenings_add_up(phase: Phase, shorter: LoopSize, shortest: LoopSize) {
  require shortest <= shorter <= phase.size
  claim phase.fitted(shorter).fitted(shortest) == phase.fitted(shortest)
}

// The step after this one. A lock lasts for `lock_loops`, or for ever if that's none. `drift`
// and `goal` are for a slip that begins now.
pub fn Phase.next(self, lock_loops: Loops?, drift: Drift, goal: Lead) -> Phase {
  require @can_head_for(goal)
  claim result.size == @size and result.step == (@step + 1) % @size

  // A slip ends at its goal, and nothing else changes the alignment.
  claim result.lead == if result.is_locked() { @lock_lead() } else { @lead }
  claim result.lap
    == if @stage is :slipping(_, _, 0) and result.is_locked() { @lap.next() } else { @lap }

  // A lock ends just when it finishes a loop and has had all of its loops. Until then it counts
  // them. So one that's held never ends, and one that has outstayed a new limit finishes its loop.
  claim if @stage is :locked(done) {
    if @step < @size - 1 {
      result.stage == @stage
    } else if lock_loops is some(loops) and loops <= done + 1 {
      result.stage == :slipping(0, drift.slip_steps(@size), goal)
    } else {
      result.stage is :locked(counted) and counted == min(done + 1, max_loops)
    }
  }

  // A slip runs its course, whatever is changed on the way.
  claim if @stage is :slipping(done, length, kept) {
    match result.stage {
      :slipping(now_done, now_length, now_goal) => {
        now_done == done + 1 and now_length == length and now_goal == kept
      }
      :locked(_) => done + 1 == length and starts_a_lock(result)
    }
  }

  // The listener never loses a held lock, or hears a lock begin or end in mid-loop.
  claim if @is_locked() and lock_loops is none { result.is_locked() }
  claim if lock_loops is none { result.lock_after(0) == @lock_after(0) }
  claim if result.is_locked() != @is_locked() { result.step == 0 }

  step = (@step + 1) % @size
  new_slip: Stage = :slipping(0, drift.slip_steps(@size), goal)
  stage: Stage = match @stage {
    :locked(_) if step > 0 => @stage
    :locked(done) if lock_loops is some(loops) and done + 1 >= loops => new_slip
    :locked(done) => :locked(min(done + 1, max_loops))
    :slipping(done, length, kept) if done + 1 < length => :slipping(done + 1, length, kept)
    :slipping(_, _, _) => return @lock_after(0)
  }

  Phase { ..self, step, stage }
}

// Whether some choice of Linger, Hold, Drift and Skip makes `after` the next step.
pub spec fn can_follow(before: Phase, after: Phase) -> Bool {
  any loops: Loops?, drift: Drift, goal: Lead {
    before.can_head_for(goal) and after == before.next(loops, drift, goal)
  }
}

spec fn steps_on(phase: Phase, steps: Int, lock_loops: Loops?, drift: Drift, goal: Lead) -> Phase {
  if steps <= 0 { return phase }
  spec before = steps_on(phase, steps - 1, lock_loops, drift, goal)
  before.next(lock_loops, drift, if before.can_head_for(goal) { goal } else { 0 })
}

// Left alone, a lock lasts for exactly its loops, and then the slip begins.
pub proof fn a_lock_lasts_its_loops(
  start: Phase,
  loops: Loops,
  drift: Drift,
  goal: Lead,
  steps: Size,
) {
  require start.can_head_for(goal)
  require starts_a_lock(start) and loops > 0 and steps <= loops * start.size

  spec reached = steps_on(start, steps, loops, drift, goal)
  claim reached.size == start.size and reached.lead == start.lead
  claim if steps < loops * start.size {
    reached.stage is :locked(done) and done * start.size + reached.step == steps
  } else {
    reached.stage == :slipping(0, drift.slip_steps(start.size), goal)
  }

  if steps > 0 { a_lock_lasts_its_loops(start, loops, drift, goal, steps - 1) }
}

// A slip lasts for exactly its length, and then the lock at its goal begins.
pub proof fn a_slip_reaches_the_next_lock(
  start: Phase,
  length: SlipSteps,
  goal: Lead,
  lock_loops: Loops?,
  drift: Drift,
  later_goal: Lead,
  steps: Size,
) {
  require start.stage == :slipping(0, length, goal) and steps <= length

  spec reached = steps_on(start, steps, lock_loops, drift, later_goal)
  claim reached.size == start.size
  claim if steps < length {
    reached.lead == start.lead and reached.stage == :slipping(steps, length, goal)
  } else {
    reached.lead == goal and starts_a_lock(reached)
  }

  if steps > 0 {
    a_slip_reaches_the_next_lock(start, length, goal, lock_loops, drift, later_goal, steps - 1)
  }
}

pub fn Phase.ticks_per_step(self) -> Int { @drifting_pace() + @gain() }

// How many ticks the drifting generator takes over one step of its own.
pub fn Phase.drifting_pace(self) -> Int {
  if @stage is :slipping(_, length, _) { length } else { 1 }
}

// The drifting generator reaches `step` of the pattern, `tick` ticks after the beat.
pub data Hit { step: Size, tick: Int }

// How many extra steps the drifting generator has begun in this slip, by the start of this step or
// of one that's `later`. It's the slip's gain, shared out evenly and rounded up.
pub spec fn Phase.gained(self, later: Int) -> Int {
  :slipping(done, length, _) = @stage else return 0
  ((done + later) * @gain() + length - 1) / length
}

// What the drifting generator reaches during this step. It reaches two for each step that it gains.
pub fn Phase.drifting_hits(self) -> List<Hit> {
  claim 1 <= result.size <= 2
  claim every hit in result { hit.step < @size and 0 <= hit.tick < @ticks_per_step() }

  // At a lock it's exactly on the beat, and a whole number of steps ahead.
  claim if @is_locked() { result == [Hit { step: (@step + @lead) % @size, tick: 0 }] }

  // In a slip it's as far ahead as it has gained.
  claim result.size == 1 + @gained(1) - @gained(0)
  claim result[0].step == (@step + @lead + @gained(0)) % @size
  claim result[0].tick
    == if @stage is :slipping(done, length, _) { @gained(0) * length - done * @gain() } else { 0 }

  :slipping(done, length, _) = @stage else return [Hit { step: (@step + @lead) % @size, tick: 0 }]
  ticks_gained = done * @gain()
  extra_steps = ticks_gained.ceil_div(length)
  first = Hit {
    step: (@step + @lead + extra_steps) % @size,
    tick: extra_steps * length - ticks_gained,
  }

  second = Hit { step: (first.step + 1) % @size, tick: first.tick + length }
  if second.tick < @ticks_per_step() { [first, second] } else { [first] }
}

// The drifting generator really plays its way to each lock. It never skips or repeats a step, and
// its pace is even right up to the lock, so no error is hidden by a jump.
pub proof fn drifts_without_a_jump(phase: Phase, lock_loops: Loops?, drift: Drift, goal: Lead) {
  require phase.can_head_for(goal)

  spec pace = phase.drifting_pace()
  spec hits = phase.drifting_hits()
  spec last = hits[hits.size - 1]
  spec following = phase.next(lock_loops, drift, goal)
  spec coming = following.drifting_hits()[0]

  claim every i in 1..hits.size {
    hits[i].step == (hits[i - 1].step + 1) % phase.size and hits[i].tick == hits[i - 1].tick + pace
  }

  claim coming.step == (last.step + 1) % phase.size
  claim phase.ticks_per_step() + coming.tick == last.tick + pace

  // Ticks change their length only at a moment when both generators are on the beat.
  claim (following.ticks_per_step() == phase.ticks_per_step() and following.drifting_pace() == pace)
    or coming.tick == 0

  keeps_what_it_gains(phase, lock_loops, drift, goal)
}

// Each step begins as far ahead as the one before it ended. So a slip gains just its distance.
pub proof fn keeps_what_it_gains(phase: Phase, lock_loops: Loops?, drift: Drift, goal: Lead) {
  require phase.can_head_for(goal)

  spec following = phase.next(lock_loops, drift, goal)
  claim if following.is_locked() or phase.is_locked() {
    following.gained(0) == 0 and phase.gained(1) == phase.gain()
  } else {
    following.gained(0) == phase.gained(1) and following.gain() == phase.gain()
  }

  claim (following.step + following.lead + following.gained(0)) % phase.size
    == (phase.step + phase.lead + phase.gained(1) + 1) % phase.size
}

// How many steps ahead the drifting generator is, `part` of the way through this step. It's only
// for drawing.
pub fn Phase.gap(self, part: F64) -> F64 {
  :slipping(done, length, _) = @stage else return F64(@lead)
  F64(@lead) + F64(@gain()) * (F64(done) + part) / F64(length)
}

// The drifting generator's speed, as a multiple of the steady one's.
pub fn Phase.speed(self) -> F64 { F64(@ticks_per_step()) / F64(@drifting_pace()) }
