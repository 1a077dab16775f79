// The piece that the listener is working on, and its history.
import router
import storage
import extra/undo
import ./invention
import ./notation
import ./pattern { Lead, Pitch }
import ./piece { Piece, Settings }
import ./presets { Preset }
import ./tunes { Tune }

pub type Knob = scale | drift | tempo | linger

// Every tab shows the saved piece, unless it has opened a link to another.
live saved = storage.slot("piece", "", on.outside_change: follow_other_tab())
live own = notation.read(@saved.value) else Preset.night_shift.piece()
var linked: Piece? = none
pub live piece = @linked else @own

var history = undo.History<Piece>.new()
pub live can_undo = @history.can_undo()
pub live can_redo = @history.can_redo()

// The knob that made the latest change, if one did.
var last_knob: Knob? = none

pub fn toggle_note(step: Size, pitch: Pitch) { change(it => it.toggle_note(step, pitch)) }
pub fn add_step() { change(it => it.add_step()) }
pub fn remove_step() { change(it => it.remove_step()) }
pub fn toggle_linger(lead: Lead) { change(it => it.toggle_linger(lead)) }
pub fn toggle_tune(lead: Lead, tune: Tune) { change(it => it.toggle_tune(lead, tune)) }
pub fn adjust(knob: Knob, settings: Settings) { change(it => it.settings = settings, knob: knob) }
pub fn load(other: Piece) { change(it => it = other) }

pub fn blank() -> Piece {
  Piece(List.filled(@piece.pattern.size, none), settings: @piece.settings)
}

pub fn surprise() -> Piece {
  invention.invent(u32(Random.below(1 << 32)), @piece.settings)
}

fn change(make_change: fn(edit Piece), knob: Knob? = none) {
  var changed = copy @piece
  make_change(edit changed)
  if changed == @piece { return }

  // A slider sends many changes as it's dragged, and Undo takes them back together.
  if knob is none or knob != @last_knob { @history.record(@piece) }
  keep(changed, knob)
}

pub fn step_back() {
  var earlier = copy @piece
  if @history.undo(edit earlier) { keep(earlier, none) }
}

pub fn step_forward() {
  var later = copy @piece
  if @history.redo(edit later) { keep(later, none) }
}

// Shows a piece from a link. It doesn't replace the listener's saved one until they change it.
pub fn visit(other: Piece) {
  @history.record(@piece)
  @linked = other
  @last_knob = none
}

fn keep(changed: Piece, knob: Knob?) {
  @saved.set(notation.write(changed))
  @linked = none
  @last_knob = knob
  clear_address()
}

fn follow_other_tab() {
  @history.clear()
  @last_knob = none
  if @linked is none { clear_address() }
}

// A link that stayed in the address would hide the saved piece after a reload.
fn clear_address() {
  if not router.fragment().is_empty() { router.replace("#") }
}
