// The piece that the listener is working on, and its history.
import router
import storage
import extra/undo
import ./invention
import ./notation
import ./pattern { Lead, Pitch }
import ./piece { Piece, Settings }
import ./presets { Preset }
import ./tunes { Tune }

pub type Knob = scale | drift | tempo | linger

live saved = storage.slot("piece", "")

pub var piece = notation.read(@saved.value) else Preset.night_shift.piece()

var history = undo.History<Piece>.new()
pub live can_undo = @history.can_undo()
pub live can_redo = @history.can_redo()

// The knob that made the latest change, if one did.
var last_knob: Knob? = none

pub fn toggle_note(step: Size, pitch: Pitch) { change(it => it.toggle_note(step, pitch)) }
pub fn add_step() { change(it => it.add_step()) }
pub fn remove_step() { change(it => it.remove_step()) }
pub fn toggle_linger(lead: Lead) { change(it => it.toggle_linger(lead)) }
pub fn toggle_tune(lead: Lead, tune: Tune) { change(it => it.toggle_tune(lead, tune)) }
pub fn adjust(knob: Knob, settings: Settings) { change(it => it.settings = settings, knob: knob) }
pub fn load(other: Piece) { change(it => it = other) }

pub fn blank() -> Piece {
  Piece(List.filled(@piece.pattern.size, none), settings: @piece.settings)
}

pub fn surprise() -> Piece {
  invention.invent(u32(Random.below(1 << 32)), @piece.settings)
}

fn change(make_change: fn(edit Piece), knob: Knob? = none) {
  var changed = copy @piece
  make_change(edit changed)
  if changed == @piece { return }

  // A slider sends many changes as it's dragged, and Undo takes them back together.
  if knob is none or knob != @last_knob { @history.record(@piece) }
  @piece = changed
  keep(knob)
}

pub fn step_back() {
  if @history.undo(edit @piece) { keep(none) }
}

pub fn step_forward() {
  if @history.redo(edit @piece) { keep(none) }
}

// Shows a piece from a link. It doesn't replace the listener's saved one until they change it.
pub fn visit(linked: Piece) {
  @history.record(@piece)
  @piece = linked
  @last_knob = none
}

fn keep(knob: Knob?) {
  @last_knob = knob
  @saved.set(notation.write(@piece))

  // A link that stayed in the address would hide this change after a reload.
  if not router.fragment().is_empty() { router.replace("#") }
}
