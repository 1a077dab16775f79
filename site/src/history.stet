// The pieces that Undo and Redo bring back, as lines of notation. It's saved, since it may hold the
// only copy of a piece that a link or a preset has replaced.
import json { Json }

const max_undos = 1000

// `is_link` marks a piece that came from a link, and that the listener hasn't changed.
pub data Step { line: Text, is_link: Bool = false }

// Every piece that the listener can reach, oldest first, with the positions of the one that's saved
// and the one that this tab shows.
pub type Timeline {
  pub readonly steps: List<Step>,
  pub readonly saved: Size,
  pub readonly shown: Size,
}
  claim @saved < @steps.size and @shown < @steps.size
  // A link's piece is never the saved one.
  claim not @steps[@saved].is_link
  // A tab only leaves the saved piece for links.
  claim every i, step in @steps {
    if @saved < i <= @shown or @shown <= i < @saved { step.is_link }
  }

pub fn Timeline.can_undo(self) -> Bool { @shown > 0 }
pub fn Timeline.can_redo(self) -> Bool { @shown + 1 < @steps.size }

pub fn Timeline.undo(edit self) {
  claim @steps == old @steps and @shown == max(0, old @shown - 1)
  claim @saved == if @steps[@shown].is_link { old @saved } else { @shown }

  if @can_undo() { @shown -= 1 }
  if not @steps[@shown].is_link { @saved = @shown }
}

pub fn Timeline.redo(edit self) {
  claim @steps == old @steps and @shown == min(old @shown + 1, @steps.size - 1)
  claim @saved == if @steps[@shown].is_link { old @saved } else { @shown }

  if @can_redo() { @shown += 1 }
  if not @steps[@shown].is_link { @saved = @shown }
}

pub fn Timeline.is_at_link(self, line: Str) -> Bool {
  @steps[@shown] == Step { line, is_link: true }
}

// Shows a link's piece, which is one more step unless it's shown already.
pub fn Timeline.open(edit self, line: Str) {
  spec before = old @steps
  spec next = old @shown + 1
  claim @steps[@shown] == Step { line, is_link: true } and @steps[@saved] == before[old @saved]
  claim if (old self).is_at_link(line) {
    self == old self
  } else {
    @shown == next and @steps == before[..next] + [Step { line, is_link: true }] + before[next..]
  }

  if @is_at_link(line) { return }
  if @saved > @shown { @saved += 1 }
  @shown += 1
  @steps.insert(@shown, Step { line, is_link: true })
}

// Saves `line` in place of the piece that's shown. An edit makes that piece the listener's own, and
// a new piece leaves it as it was.
pub fn Timeline.record(edit self, line: Str, is_edit: Bool) {
  // It forgets only what had been undone, and any steps before the last 1,000.
  spec before = old @steps
  spec at = old @shown
  spec replaced = Step { line: before[at].line, is_link: before[at].is_link and not is_edit }
  spec all = before[..at] + before[at + 1..max(at, old @saved) + 1] + [replaced, Step { line }]
  claim @steps == all[max(0, all.size - 1001)..] and @saved == @steps.size - 1 and @shown == @saved

  // Undo can bring back the piece that was saved, even from a link that's before it, unless that's
  // 1,000 steps away.
  claim at - old @saved >= 1000 or @steps[..@shown].has(before[old @saved])

  var step = @steps.remove(@shown)
  if is_edit { step.is_link = false }
  @steps.truncate(max(@shown, @saved))
  @steps.push(step)
  @steps.remove_range(0, max(0, @steps.size - max_undos))
  @steps.push(Step { line })
  @saved = @steps.size - 1
  @shown = @saved
}

// What every tab shares, which is the steps on either side of the saved piece. In both lists, the
// nearest to it is last. `links` has positions in the timeline.
pub type History { earlier: List<Text> = [], undone: List<Text> = [], links: List<Int> = [] }

pub History is Json

pub fn History.new() -> History { History {} }

// The timeline of a tab that's `detour` steps from the saved piece. If another tab has since put
// anything but links in the way, it's back at the saved piece.
pub fn History.timeline(self, saved_line: Str, detour: Int) -> Timeline {
  claim result.steps.map(step => step.line) == @earlier + [saved_line] + @undone.reversed()
  claim result.saved == @earlier.size
  claim every i, step in result.steps { step.is_link == (i != result.saved and @links.has(i)) }

  spec place = @earlier.size + detour
  spec is_reachable = 0 <= place < result.steps.size and every i, step in result.steps {
    if result.saved < i <= place or place <= i < result.saved { step.is_link }
  }

  claim result.shown == if is_reachable { place } else { result.saved }

  saved = @earlier.size
  lines = @earlier + [saved_line] + @undone.reversed()
  steps =
    List.filled_by(lines.size, i => Step { line: lines[i], is_link: i != saved and @links.has(i) })
  passed = if 0 < detour <= @undone.size {
    steps[saved + 1..saved + 1 + detour]
  } else if -saved <= detour < 0 {
    steps[saved + detour..saved]
  } else {
    return Timeline { steps, saved, shown: saved }
  }

  shown = if passed.all(step => step.is_link) { saved + detour } else { saved }
  Timeline { steps, saved, shown }
}

pub fn Timeline.history(self) -> History {
  // It reads back with every step, whose it is, and this tab's place.
  claim result.timeline(@steps[@saved].line, @shown - @saved) == self

  History {
    earlier: @steps[..@saved].map(step => step.line),
    undone: @steps[@saved + 1..].map(step => step.line).reversed(),
    links: List.filled_by(@steps.size, i => i).filter(i => @steps[i].is_link),
  }
}
