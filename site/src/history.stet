// The pieces that Undo and Redo bring back, as lines of notation. It's saved, since it may hold the
// only copy of a piece that a link or a preset has replaced.
import json { Json }

const max_undos = 1000

// In both lists, the piece that's nearest to the present one is last.
pub type History { earlier: List<Text> = [], undone: List<Text> = [] }

pub History is Json

pub fn History.new() -> History { History {} }

pub fn History.can_undo(self) -> Bool { not @earlier.is_empty() }
pub fn History.can_redo(self) -> Bool { not @undone.is_empty() }

// Adds a step for a change. `before` is what Undo will bring back.
pub fn History.record(edit self, take before: Text) {
  // It forgets only what had been undone, and the oldest step if there are 1,000 already.
  spec kept = if (old @earlier).size < 1000 { old @earlier[..] } else { old @earlier[1..] }
  claim @earlier == kept + [before] and @undone.is_empty()

  if @earlier.size >= max_undos { @earlier.remove_range(0, 1) }
  @earlier.push(before)
  @undone.clear()
}

// Returns the piece before `present`, which stays if there isn't one.
pub fn History.undo(edit self, take present: Text) -> Text {
  claim @timeline(result) == (old self).timeline(present)
  claim @earlier.size == max(0, (old @earlier).size - 1)

  before = @earlier.pop() else return present
  @undone.push(present)
  before
}

// Returns the piece after `present`, which stays if there isn't one.
pub fn History.redo(edit self, take present: Text) -> Text {
  claim @timeline(result) == (old self).timeline(present)
  claim @undone.size == max(0, (old @undone).size - 1)

  after = @undone.pop() else return present
  @earlier.push(present)
  after
}

// Lets Redo bring back a piece that was shown but never saved.
pub fn History.offer_redo(edit self, take unsaved: Text) {
  claim @earlier == old @earlier and @undone == old @undone + [unsaved]

  @undone.push(unsaved)
}

// Every piece that the listener can reach, oldest first. Undo and Redo only move along it.
spec fn History.timeline(self, present: Text) -> [Text] {
  @earlier + [present] + @undone.reversed()
}
