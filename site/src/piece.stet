// The pattern and the listener's choices for it. Hold, Mute and the volume are the player's.
import ./pattern { Lead, Pattern, Pitch, max_steps, min_steps }
import ./phase { Drift, Loops, Phase, max_loops }
import ./scales { Scale }
import ./tunes { Tune }

// Even an alignment that isn't lingered on is locked for long enough to hear it come round.
pub const passing_loops = 2

pub const min_tempo = 120
pub const max_tempo = 480

// In steps a minute.
pub type Tempo = Int where min_tempo <= it <= max_tempo

pub type LingerLoops = Int where passing_loops < it <= max_loops

// What to do at one alignment. One that's skipped keeps its other choices.
pub data Stop {
  lingers: Bool = false,
  // How long it lingers. If this is none, it follows the settings.
  own_loops: LingerLoops? = none,
  tune: Tune? = none,
  is_skipped: Bool = false,
}

pub table Ending | title: Str {
  go_round       | "Go round"
  end_at_unison  | "End at unison"
}

pub data Settings {
  scale: Scale = :dusk,
  tempo: Tempo = 300,
  drift: Drift = :gentle,
  linger_loops: LingerLoops = 6,
  ending: Ending = :go_round,
}

// There's a stop for each alignment, at the position of its lead.
pub type Piece {
  pub readonly pattern: Pattern,
  pub readonly stops: List<Stop>,
  pub settings: Settings,
}
  claim @stops.size == @pattern.size
  claim not @stops[0].is_skipped

pub fn Piece.new(pattern: Pattern, settings: Settings = Settings {}) -> Piece {
  Piece { pattern, stops: List.filled(pattern.size, Stop {}), settings }
}

// Puts a note on a step in place of whatever is there, or takes it off if it's there already.
pub fn Piece.toggle_note(edit self, step: Size, pitch: Pitch) {
  claim if old @pattern[step] == pitch { @pattern[step] is none } else { @pattern[step] == pitch }
  claim every at, note in old @pattern { at == step or @pattern[at] == note }
  claim @stops == old @stops and @settings == old @settings

  @pattern[step] = if @pattern[step] == pitch { none } else { pitch }
}

pub fn Piece.can_add_step(self) -> Bool { @pattern.size < max_steps }

pub fn Piece.add_step(edit self) {
  claim @pattern.size == min((old @pattern).size + 1, max_steps) and begins_with(self, old self)
  claim every lead in (old @stops).size..@stops.size { @stops[lead] == Stop {} }

  if not @can_add_step() { return }
  @pattern.push(none)
  @stops.push(Stop {})
}

pub fn Piece.can_remove_step(self) -> Bool { @pattern.size > min_steps }

pub fn Piece.remove_step(edit self) {
  claim @pattern.size == max((old @pattern).size - 1, min_steps) and begins_with(old self, self)

  if not @can_remove_step() { return }
  @pattern.truncate(@pattern.size - 1)
  @stops.truncate(@pattern.size)
}

// Whether the longer piece has all of the shorter one's notes, choices and settings.
spec fn begins_with(longer: Piece, shorter: Piece) -> Bool {
  longer.settings == shorter.settings
    and longer.pattern[..shorter.pattern.size] == shorter.pattern
    and longer.stops[..shorter.stops.size] == shorter.stops
}

pub fn Piece.toggle_linger(edit self, lead: Lead) {
  claim @stops[lead] == Stop { ..old @stops[lead], lingers: not old @stops[lead].lingers }
  claim differs_only_at(self, old self, lead)

  @stops[lead].lingers = not @stops[lead].lingers
}

pub fn Piece.set_own_loops(edit self, lead: Lead, loops: LingerLoops?) {
  claim @stops[lead] == Stop { ..old @stops[lead], own_loops: loops }
  claim differs_only_at(self, old self, lead)

  @stops[lead].own_loops = loops
}

pub fn Piece.toggle_skip(edit self, lead: Lead) {
  require lead > 0
  claim @stops[lead] == Stop { ..old @stops[lead], is_skipped: not old @stops[lead].is_skipped }
  claim differs_only_at(self, old self, lead)

  @stops[lead].is_skipped = not @stops[lead].is_skipped
}

// Brings a tune forward in place of any other, or lets it go if it's the one that was chosen.
pub fn Piece.toggle_tune(edit self, lead: Lead, tune: Tune) {
  claim if old @stops[lead].tune == tune {
    @stops[lead].tune is none
  } else {
    @stops[lead].tune == tune
  }

  claim @stops[lead] == Stop { ..old @stops[lead], tune: @stops[lead].tune }
  claim differs_only_at(self, old self, lead)

  @stops[lead].tune = if @stops[lead].tune == tune { none } else { tune }
}

spec fn differs_only_at(one: Piece, other: Piece, lead: Lead) -> Bool {
  one.pattern == other.pattern
    and one.settings == other.settings
    and every at, stop in one.stops { at == lead or stop == other.stops[at] }
}

// The notes of the tune that's chosen for an alignment. They're all rests if there isn't one.
pub fn Piece.featured(self, lead: Lead) -> List<Pitch?> {
  claim result.size == @pattern.size
  claim match @stops[lead].tune {
    some(chosen) => result == tunes.extract(@pattern, lead, chosen)
    none => result.all(note => note is none)
  }

  tune = @stops[lead].tune else return List.filled(@pattern.size, none)
  tunes.extract(@pattern, lead, tune)
}

pub fn Piece.loops_at(self, lead: Lead) -> Loops {
  stop = @stops[lead]
  if stop.lingers { stop.own_loops else @settings.linger_loops } else { passing_loops }
}

// Where a slip from `lead` heads.
pub fn Piece.goal_from(self, lead: Lead) -> Lead {
  claim result == 0 or lead < result < @pattern.size

  // It never heads for an alignment that's skipped, or passes one that isn't.
  claim not @stops[result].is_skipped
  claim every passed in lead + 1..(if result == 0 { @pattern.size } else { result }) {
    @stops[passed].is_skipped
  }

  for ahead in lead + 1..@pattern.size {
    if not @stops[ahead].is_skipped { return ahead }
  }

  0
}

pub fn Piece.is_closing(self, phase: Phase) -> Bool {
  @settings.ending == :end_at_unison and phase.has_come_round()
}

// The step that follows `phase`, or none if the piece ends there.
pub fn Piece.step_after(self, phase: Phase, is_held: Bool) -> Phase? {
  // It never stops in mid-loop, out of unison, at the opening, on Hold, or if it's to go round.
  claim if result is none {
    phase.step == @pattern.size - 1
      and phase.is_locked()
      and phase.lead == 0
      and phase.lap != :first
      and not is_held
      and @settings.ending == :end_at_unison
  }

  // Nothing slips out of the closing lock.
  claim if @is_closing(phase) and result is some(next) { @is_closing(next) }

  if phase.size != @pattern.size { return phase.fitted(@pattern.size) }
  loops = if is_held { none } else { some(@loops_at(phase.lead)) }
  next = phase.next(loops, @settings.drift, @goal_from(phase.lead))
  if @is_closing(phase) and not next.is_locked() { none } else { next }
}

pub fn Piece.step_seconds(self) -> F64 { 60.0 / F64(@settings.tempo) }

// How long it takes to visit every alignment that isn't skipped, come back to unison, and play any
// closing lock.
pub fn Piece.total_steps(self) -> Int {
  claim result
    == @steps_before(@pattern.size)
      + if @settings.ending == :end_at_unison { @loops_at(0) * @pattern.size } else { 0 }

  size = @pattern.size
  var steps = 0
  for lead in 0..size {
    if @stops[lead].is_skipped { continue }
    steps += @loops_at(lead) * size + @settings.drift.slip_steps(size)
  }

  if @settings.ending == :end_at_unison { steps + @loops_at(0) * size } else { steps }
}

// How many steps of the first lap come before the lock at `lead`.
pub spec fn Piece.steps_before(self, lead: Int) -> Int {
  require lead <= @pattern.size

  // The longest lock has 256 steps, and no slip has more than 159.
  claim 0 <= result <= max(0, lead) * (256 + 159)

  if lead <= 0 { return 0 }
  spec size = @pattern.size
  spec visit = @loops_at(lead - 1) * size + @settings.drift.slip_steps(size)
  @steps_before(lead - 1) + if @stops[lead - 1].is_skipped { 0 } else { visit }
}
