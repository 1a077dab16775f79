// The piece that the listener is working on, and its history.
import router
import storage
import ./history { History, Timeline }
import ./invention
import ./notation
import ./pattern { Lead, Pitch }
import ./piece { Ending, LingerLoops, Piece, Settings }
import ./presets { Preset }
import ./tunes { Tune }

pub type Knob = scale | drift | tempo | linger

// Every tab shows the saved piece, unless it has opened a link to another.
live saved = storage.slot("piece", "", on.outside_change: follow_other_tab())
pub live own = notation.read(@saved.value) else Preset.night_shift.piece()
var linked: Piece? = none
pub live piece = @linked else @own

// Every tab shares this. Opening a link adds one more version, until that piece is changed or left.
live stored_history = storage.slot("history", History())

// How far Undo and Redo have taken this tab from the saved piece, among links. It outlasts a
// reload, as the link in the address does.
live detour = storage.slot("detour", 0, area: :tab)

live timeline = @stored_history.value.timeline(notation.write(@own), @detour.value)
live is_new_link = @linked is some(other) and not @timeline.is_at_link(notation.write(other))
pub live can_undo = @is_new_link or @timeline.can_undo()
pub live can_redo = not @is_new_link and @timeline.can_redo()

task end_detour {
  run while @linked is none and @detour.value != 0

  // As the page loads, the link in its address has yet to be opened.
  await next_draw()
  @detour.set(0)
}

// The knob that made the latest change, if one did and it hasn't been pressed again since.
var last_knob: Knob? = none

pub fn begin_turn() { @last_knob = none }

pub fn toggle_note(step: Size, pitch: Pitch) { change(it => it.toggle_note(step, pitch)) }
pub fn add_step() { change(it => it.add_step()) }
pub fn remove_step() { change(it => it.remove_step()) }
pub fn toggle_linger(lead: Lead) { change(it => it.toggle_linger(lead)) }
pub fn toggle_skip(lead: Lead) { change(it => it.toggle_skip(lead)) }
pub fn toggle_tune(lead: Lead, tune: Tune) { change(it => it.toggle_tune(lead, tune)) }
pub fn adjust(knob: Knob, settings: Settings) { change(it => it.settings = settings, knob: knob) }

pub fn set_own_loops(lead: Lead, loops: LingerLoops?) {
  change(it => it.set_own_loops(lead, loops))
}

pub fn set_ending(ending: Ending) { change(it => it.settings.ending = ending) }
pub fn load(other: Piece) { change(it => it = other, is_edit: false) }

pub fn blank() -> Piece {
  Piece(List.filled(@piece.pattern.size, none), settings: @piece.settings)
}

pub fn surprise() -> Piece {
  invention.invent(u32(Random.below(1 << 32)), @piece.settings)
}

fn change(make_change: fn(edit Piece), knob: Knob? = none, is_edit: Bool = true) {
  var changed = copy @piece
  make_change(edit changed)
  if changed == @piece { return }

  (before, after) = (notation.write(@piece), notation.write(changed))
  is_mine = is_edit or @linked is none
  is_unsaved = newest_saved() != before

  // A slider sends many changes as it's dragged, and Undo takes them back together.
  if knob is not none and knob == @last_knob and not is_unsaved {
    @saved.set(after)
    show_own()
  } else {
    travel(it => {
      // If what's shown isn't what's saved, Undo has to reach both.
      if is_unsaved { it.open(before) }
      it.record(after, is_mine)
    })
  }

  @last_knob = knob
}

pub fn undo() {
  if @can_undo { travel(it => it.undo()) }
}

pub fn redo() {
  if @can_redo { travel(it => it.redo()) }
}

// Changes the newest timeline, and then saves and shows the pieces that it says to.
fn travel(move: pure fn(edit Timeline)) {
  (present, away) = (newest_saved(), @detour.value)
  link = @linked.map(other => notation.write(other))
  moved = @stored_history.change(it => {
    var latest = it.timeline(present, away)
    if link is some(line) { latest.open(line) }
    move(edit latest)
    it = latest.history()
    latest
  })

  (kept, shown) = (moved.versions[moved.saved], moved.versions[moved.shown])
  if kept.line != present { @saved.set(kept.line) }
  @detour.set(moved.shown - moved.saved)
  if not shown.is_link { return show_own() }
  @linked = notation.read(shown.line)
  @last_knob = none
  router.replace("#{shown.line}")
}

// Shows a piece from a link. It doesn't replace the listener's saved one until they change it.
pub fn visit(other: Piece) {
  @linked = if other == @own { none } else { other }
  @last_knob = none
}

// A tab that was frozen may not have heard of another's change.
fn newest_saved() -> Text {
  @saved.read_again()
  notation.write(@own)
}

fn follow_other_tab() {
  if @piece == @own { show_own() }
}

fn show_own() {
  @linked = none
  @last_knob = none

  // A link that stayed in the address would hide the saved piece after a reload.
  if not router.fragment().is_empty() { router.replace("#") }
}
