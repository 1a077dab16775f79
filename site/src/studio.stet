// The piece that the listener is working on, and its history.
import router
import storage
import ./history { History }
import ./invention
import ./notation
import ./pattern { Lead, Pitch }
import ./piece { Ending, LingerLoops, Piece, Settings }
import ./presets { Preset }
import ./tunes { Tune }

pub type Knob = scale | drift | tempo | linger

// Every tab shows the saved piece, unless it has opened a link to another.
live saved = storage.slot("piece", "", on.outside_change: follow_other_tab())
pub live own = notation.read(@saved.value) else Preset.night_shift.piece()
var linked: Piece? = none
pub live piece = @linked else @own

// Every tab shares these steps. Opening a link is one more, until that piece is changed or left.
live steps = storage.slot("history", History())
pub live can_undo = @linked is not none or @steps.value.can_undo()
pub live can_redo = @linked is none and @steps.value.can_redo()

// The knob that made the latest change, if one did and it hasn't been pressed again since.
var last_knob: Knob? = none

pub fn begin_turn() { @last_knob = none }

pub fn toggle_note(step: Size, pitch: Pitch) { change(it => it.toggle_note(step, pitch)) }
pub fn add_step() { change(it => it.add_step()) }
pub fn remove_step() { change(it => it.remove_step()) }
pub fn toggle_linger(lead: Lead) { change(it => it.toggle_linger(lead)) }
pub fn toggle_skip(lead: Lead) { change(it => it.toggle_skip(lead)) }
pub fn toggle_tune(lead: Lead, tune: Tune) { change(it => it.toggle_tune(lead, tune)) }
pub fn adjust(knob: Knob, settings: Settings) { change(it => it.settings = settings, knob: knob) }

pub fn set_own_loops(lead: Lead, loops: LingerLoops?) {
  change(it => it.set_own_loops(lead, loops))
}

pub fn set_ending(ending: Ending) { change(it => it.settings.ending = ending) }
pub fn load(other: Piece) { change(it => it = other) }

pub fn blank() -> Piece {
  Piece(List.filled(@piece.pattern.size, none), settings: @piece.settings)
}

pub fn surprise() -> Piece {
  invention.invent(u32(Random.below(1 << 32)), @piece.settings)
}

fn change(make_change: fn(edit Piece), knob: Knob? = none) {
  var changed = copy @piece
  make_change(edit changed)
  if changed == @piece { return }

  // What's saved isn't what's shown if this is a link's piece, and then Undo has to reach both.
  shown = notation.write(@piece)
  replaced = newest_saved()
  if replaced != shown { @steps.change(it => it.record(replaced)) }

  // A slider sends many changes as it's dragged, and Undo takes them back together.
  if knob is none or knob != @last_knob { @steps.change(it => it.record(shown)) }
  keep(notation.write(changed))
  @last_knob = knob
}

pub fn step_back() {
  if @linked is some(linked) {
    unsaved = notation.write(linked)
    @steps.change(it => it.offer_redo(unsaved))
    show_own()
  } else if @can_undo {
    present = newest_saved()
    keep(@steps.change(it => it.undo(present)))
  }
}

pub fn step_forward() {
  if not @can_redo { return }
  present = newest_saved()
  keep(@steps.change(it => it.redo(present)))
}

// Shows a piece from a link. It doesn't replace the listener's saved one until they change it.
pub fn visit(other: Piece) {
  @linked = if other == @own { none } else { other }
  @last_knob = none
}

// A tab that was frozen may not have heard of another's change.
fn newest_saved() -> Text {
  @saved.read_again()
  notation.write(@own)
}

fn keep(line: Text) {
  @saved.set(line)
  show_own()
}

fn follow_other_tab() {
  if @piece == @own { show_own() }
}

fn show_own() {
  @linked = none
  @last_knob = none

  // A link that stayed in the address would hide the saved piece after a reload.
  if not router.fragment().is_empty() { router.replace("#") }
}
