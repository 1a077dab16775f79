// Keeps a hidden tab's place. A browser may let one sleep for as long as it likes, if it's silent,
// and the music has to go on without it.
import ./piece { Piece }
import ./schedule { Schedule }
import ./studio

// The piece that was last booked, if the tab has been hidden since.
pub var left_playing: Piece? = none

// The player books again whenever this changes, since its next timer may be a minute away.
pub var times_shown = 0

// Passes over the steps that the tab slept through. A change from another tab has no say in what
// went before it, so they follow the piece that was left playing.
pub fn catch_up(edit booked: Schedule, is_held: Bool, now: F64) {
  if @left_playing is some(piece) { _ = booked.pass_missed(piece, is_held, now) }
}

// Call this whenever the piece is booked.
pub fn note_piece() {
  @left_playing = if Window.is_visible() { none } else { studio.piece }
}

// A tab may go to sleep as soon as it's hidden, before the next booking.
task watch_tab {
  loop {
    await Window.wait_for(["visibilitychange"])
    if Window.is_visible() { @times_shown += 1 } else { note_piece() }
  }
}
