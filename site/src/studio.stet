// The piece that the listener is working on.
import ./pattern { Lead, Pitch }
import ./piece { Settings }
import ./presets { Preset }
import ./tunes { Tune }

pub var piece = Preset.night_shift.piece()

pub fn toggle_note(step: Size, pitch: Pitch) { @piece.toggle_note(step, pitch) }
pub fn add_step() { @piece.add_step() }
pub fn remove_step() { @piece.remove_step() }
pub fn toggle_linger(lead: Lead) { @piece.toggle_linger(lead) }
pub fn toggle_tune(lead: Lead, tune: Tune) { @piece.toggle_tune(lead, tune) }
pub fn adjust(settings: Settings) { @piece.settings = settings }
