// The piece that the listener is working on.
import ./pattern { Pitch }
import ./presets { Preset }

pub var piece = Preset.night_shift.piece()

pub fn toggle_note(step: Size, pitch: Pitch) { @piece.toggle_note(step, pitch) }
pub fn add_step() { @piece.add_step() }
pub fn remove_step() { @piece.remove_step() }
