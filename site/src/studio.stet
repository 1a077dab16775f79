// The piece that this tab shows, and the listener's changes to it.
import router
import storage
import ./history { History, Timeline, Visit }
import ./invention
import ./notation
import ./pattern { Lead, Pitch }
import ./piece { Ending, LingerLoops, Piece, Settings }
import ./presets { Preset }
import ./tunes { Tune }

// Every tab shares the saved piece and its history.
live saved = storage.slot("piece", "", on.outside_change: follow_other_tab())
live own = notation.read(@saved.value) else Preset.night_shift.piece()
live stored_history = storage.slot("history", History())

// These two are how a visit outlasts a reload. The address is a piece's line, or else empty.
pub live address = router.fragment()
live stored_detour = storage.slot("detour", 0, area: :tab)

// This alone decides which piece the tab shows. While it's none, that's the saved one.
var visit = visit_to(piece_in_address() else @own, @stored_detour.value)
pub live piece = notation.read(@visit?.line else "") else @own

live moves = @stored_history.value.moves(notation.write(@own), @visit)
pub live can_undo = @moves.can_undo
pub live can_redo = @moves.can_redo

pub type Knob = scale | drift | tempo | linger

// The knob that made the latest change, if one did and no setting has been pressed since.
var last_knob: Knob? = none

pub fn toggle_note(step: Size, pitch: Pitch) { change(it => it.toggle_note(step, pitch)) }
pub fn add_step() { change(it => it.add_step()) }
pub fn remove_step() { change(it => it.remove_step()) }
pub fn toggle_linger(lead: Lead) { change(it => it.toggle_linger(lead)) }
pub fn toggle_skip(lead: Lead) { change(it => it.toggle_skip(lead)) }
pub fn toggle_tune(lead: Lead, tune: Tune) { change(it => it.toggle_tune(lead, tune)) }
pub fn set_ending(ending: Ending) { change(it => it.settings.ending = ending) }

pub fn set_own_loops(lead: Lead, loops: LingerLoops?) {
  change(it => it.set_own_loops(lead, loops))
}

fn change(make_change: fn(edit Piece)) {
  var changed = copy @piece
  make_change(edit changed)
  record(@piece, changed)
}

pub fn begin_turn() { @last_knob = none }

// A slider sends many changes as it's dragged. Only the first adds a version, and the rest replace
// that one, so Undo takes them back together.
pub fn adjust(knob: Knob, settings: Settings) {
  before = copy @piece
  if settings == before.settings { return }
  var after = copy before
  after.settings = settings

  if newest_saved() == before and knob == @last_knob {
    @saved.set(notation.write(after))
    show(none)
  } else {
    record(before, after)
  }

  @last_knob = knob
}

pub fn load(other: Piece) { record(@piece, other, is_edit: false) }

pub fn blank() -> Piece {
  Piece(List.filled(@piece.pattern.size, none), settings: @piece.settings)
}

pub fn surprise() -> Piece {
  invention.invent(u32(Random.below(1 << 32)), @piece.settings)
}

// Saves `after` as a new version, in place of the piece that the listener saw.
fn record(before: Piece, after: Piece, is_edit: Bool = true) {
  if after == before { return }
  (seen, line) = (notation.write(before), notation.write(after))
  travel(it => {
    // Another tab may have replaced that piece while this one was frozen. Undo has to reach both.
    if it.versions[it.shown].line != seen { it.record(seen, is_edit) }
    it.record(line, is_edit)
  })
}

pub fn undo() {
  if @can_undo { travel(it => it.undo()) }
}

pub fn redo() {
  if @can_redo { travel(it => it.redo()) }
}

// Makes a move in the newest timeline, and then saves and shows the pieces that it says to.
fn travel(move: pure fn(edit Timeline)) {
  (saved_line, from) = (notation.write(newest_saved()), copy @visit)
  moved = @stored_history.change(it => {
    var timeline = it.seen_from(saved_line, from)
    move(edit timeline)
    it = timeline.history()
    timeline
  })

  to_save = moved.versions[moved.saved].line
  if to_save != saved_line { @saved.set(to_save) }
  show(moved.visit())
}

// A tab that was frozen may not have heard of another's change.
fn newest_saved() -> Piece {
  @saved.read_again()
  @own
}

fn follow_other_tab() {
  if @piece == @own { show(none) }
}

// Shows a link's piece, or else the saved one, and has the address follow.
fn show(link: Visit?) {
  line = link?.line else ""
  @visit = if notation.read(line) is none { none } else { link }
  @last_knob = none

  // A link that stayed in the address would hide the saved piece after a reload.
  if line != @address { set_address(line) }
}

pub fn put_link_in_address() { set_address(notation.write(@piece)) }

fn set_address(line: Str) { router.replace("#{line}") }

pub type Addressed = same_piece | other_piece | unreadable

// Shows the piece that the address names, as after a pasted link or Back. It doesn't replace the
// saved one until the listener changes it.
pub fn follow_address() -> Addressed {
  named = piece_in_address() else return :unreadable
  if named == @piece { return :same_piece }
  @visit = visit_to(named, @visit?.detour else 0)
  @last_knob = none
  :other_piece
}

fn piece_in_address() -> Piece? {
  if @address.is_empty() { @own } else { notation.read(@address) }
}

// A link to the saved piece is just the saved piece.
fn visit_to(linked: Piece, detour: Int) -> Visit? {
  if linked == @own { none } else { Visit { line: notation.write(linked), detour } }
}

task store_detour {
  restart on @visit

  detour = @visit?.detour else 0
  if detour != @stored_detour.value { @stored_detour.set(detour) }
}
