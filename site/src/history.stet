// The pieces that Undo and Redo bring back, as lines of notation. It's saved, since it may hold the
// only copy of a piece that a link or a preset has replaced.
import json { Json }

const max_undos = 1000

// One piece in the history. `is_link` marks one that came from a link, and that the listener hasn't
// changed.
pub data Version { line: Text, is_link: Bool = false }

// A link's piece, which a tab shows in place of the saved one. `detour` is how many versions Undo
// and Redo have taken the tab from the saved piece, and is negative if that's backward. A link
// that has just been opened isn't stored until the tab's next move, and goes after that place.
pub data Visit { line: Text, detour: Int }

// Every piece that the listener can reach, oldest first, with the positions of the one that's saved
// and the one that this tab shows.
pub type Timeline {
  pub readonly versions: List<Version>,
  pub readonly saved: Size,
  pub readonly shown: Size,
}
  claim @saved < @versions.size and @shown < @versions.size
  // A link's piece is never the saved one.
  claim not @versions[@saved].is_link
  // A tab only leaves the saved piece for links.
  claim every i, version in @versions {
    if @saved < i <= @shown or @shown <= i < @saved { version.is_link }
  }

// It's none if the tab shows the saved piece.
pub fn Timeline.visit(self) -> Visit? {
  version = @versions[@shown]
  if version.is_link { Visit { line: version.line, detour: @shown - @saved } } else { none }
}

fn Timeline.can_undo(self) -> Bool { @shown > 0 }
fn Timeline.can_redo(self) -> Bool { @shown + 1 < @versions.size }

pub fn Timeline.undo(edit self) {
  claim @versions == old @versions and @shown == max(0, old @shown - 1)
  claim @saved == if @versions[@shown].is_link { old @saved } else { @shown }

  if @can_undo() { @shown -= 1 }
  if not @versions[@shown].is_link { @saved = @shown }
}

pub fn Timeline.redo(edit self) {
  claim @versions == old @versions and @shown == min(old @shown + 1, @versions.size - 1)
  claim @saved == if @versions[@shown].is_link { old @saved } else { @shown }

  if @can_redo() { @shown += 1 }
  if not @versions[@shown].is_link { @saved = @shown }
}

fn Timeline.is_at_link(self, line: Str) -> Bool {
  @versions[@shown] == Version { line, is_link: true }
}

// Shows a link's piece, which is one more version unless it's shown already.
fn Timeline.open(edit self, line: Str) {
  spec before = old @versions
  spec next = old @shown + 1
  claim @versions[@shown] == Version { line, is_link: true }
    and @versions[@saved] == before[old @saved]
  claim if (old self).is_at_link(line) {
    self == old self
  } else {
    @shown == next
      and @versions == before[..next] + [Version { line, is_link: true }] + before[next..]
  }

  if @is_at_link(line) { return }
  if @saved > @shown { @saved += 1 }
  @shown += 1
  @versions.insert(@shown, Version { line, is_link: true })
}

// Saves `line` in place of the piece that's shown. An edit makes that piece the listener's own, and
// a new piece leaves it as it was.
pub fn Timeline.record(edit self, line: Str, is_edit: Bool) {
  // It forgets only what had been undone, and any versions before the last 1,000.
  spec before = old @versions
  spec at = old @shown
  spec replaced = Version { line: before[at].line, is_link: before[at].is_link and not is_edit }
  spec all = before[..at] + before[at + 1..max(at, old @saved) + 1] + [replaced, Version { line }]
  claim @versions == all[max(0, all.size - 1001)..]
    and @saved == @versions.size - 1
    and @shown == @saved

  // Undo can bring back the piece that was saved, even from a link that's before it, unless that's
  // 1,000 versions away.
  claim at - old @saved >= 1000 or @versions[..@shown].has(before[old @saved])

  var version = @versions.remove(@shown)
  if is_edit { version.is_link = false }
  @versions.truncate(max(@shown, @saved))
  @versions.push(version)
  @versions.remove_range(0, max(0, @versions.size - max_undos))
  @versions.push(Version { line })
  @saved = @versions.size - 1
  @shown = @saved
}

// What every tab shares, which is the versions on either side of the saved piece. In both lists,
// the nearest to it is last. `links` has positions in the timeline.
pub type History { earlier: List<Text> = [], undone: List<Text> = [], links: List<Int> = [] }

pub History is Json

pub fn History.new() -> History { History {} }

// The timeline of a tab, in which the version that's shown is the one on its screen.
pub fn History.seen_from(self, saved_line: Str, visit: Visit?) -> Timeline {
  claim result.versions[result.saved].line == saved_line
  claim result.visit()?.line == visit?.line

  var timeline = @timeline(saved_line, visit?.detour else 0)
  if visit is some(link) { timeline.open(link.line) }
  timeline
}

pub data Moves { can_undo: Bool, can_redo: Bool }

// What the Undo and Redo buttons offer a tab.
pub fn History.moves(self, saved_line: Str, visit: Visit?) -> Moves {
  claim result.can_undo == @seen_from(saved_line, visit).can_undo()

  // Undo leaves a link that isn't stored yet, and there's nothing to redo from it.
  stored = @timeline(saved_line, visit?.detour else 0)
  if stored.visit() != visit { return Moves { can_undo: true, can_redo: false } }
  Moves { can_undo: stored.can_undo(), can_redo: stored.can_redo() }
}

// The stored versions, for a tab that's `detour` from the saved piece. If another tab has since put
// anything but links in the way, it's back at the saved piece.
fn History.timeline(self, saved_line: Str, detour: Int) -> Timeline {
  claim result.versions.map(version => version.line) == @earlier + [saved_line] + @undone.reversed()
  claim result.saved == @earlier.size
  claim every i, version in result.versions {
    version.is_link == (i != result.saved and @links.has(i))
  }

  spec place = @earlier.size + detour
  spec is_reachable = 0 <= place < result.versions.size and every i, version in result.versions {
    if result.saved < i <= place or place <= i < result.saved { version.is_link }
  }

  claim result.shown == if is_reachable { place } else { result.saved }

  saved = @earlier.size
  lines = @earlier + [saved_line] + @undone.reversed()
  versions = List.filled_by(lines.size, i => Version {
    line: lines[i],
    is_link: i != saved and @links.has(i),
  })

  passed = if 0 < detour <= @undone.size {
    versions[saved + 1..saved + 1 + detour]
  } else if -saved <= detour < 0 {
    versions[saved + detour..saved]
  } else {
    return Timeline { versions, saved, shown: saved }
  }

  shown = if passed.all(version => version.is_link) { saved + detour } else { saved }
  Timeline { versions, saved, shown }
}

pub fn Timeline.history(self) -> History {
  // It reads back with every version, whose it is, and this tab's place.
  claim result.timeline(@versions[@saved].line, @shown - @saved) == self

  History {
    earlier: @versions[..@saved].map(version => version.line),
    undone: @versions[@saved + 1..].map(version => version.line).reversed(),
    links: List.filled_by(@versions.size, i => i).filter(i => @versions[i].is_link),
  }
}
