// A slow, plain model of the listener's work in two tabs. It keeps its own list of pieces, so it
// must never call history or studio.
import test_tabs { BrowserTab }
import ../notation
import ../piece { Piece }
import ../presets { Preset }
import ./editing { Change, apply }

pub type Move = change(Change) | undo | redo | reload | copy_link | open_link(Text) | peek_at(Text)

// A piece that Undo or Redo can reach. It's theirs if it came from a link and wasn't changed.
pub data Version { piece: Piece, is_theirs: Bool = false }

// The pieces, oldest first, with the position of the one that's saved. `linked` has the link's
// piece that each tab shows, and `away` is how far Undo and Redo have taken it from the saved one.
pub data Work {
  pieces: List<Version> = [Version { piece: Preset.night_shift.piece() }],
  at: Int = 0,
  linked: List<Piece?> = [none, none],
  away: List<Int> = [0, 0],
}

pub fn Work.saved(self) -> Piece { @pieces[@at].piece }
pub fn Work.shown(self, side: Int) -> Piece { @linked[side] else @saved() }

// A tab loses its place if another has put one of the listener's own pieces in the way.
fn Work.place(self, side: Int) -> Int {
  place = @at + @away[side]
  for i in min(place, @at)..=max(place, @at) {
    if i != @at and @pieces.get(i)?.is_theirs != true { return @at }
  }

  place
}

fn Work.has_new_link(self, side: Int) -> Bool {
  visited = @linked[side] else return false
  @pieces[@place(side)] != Version { piece: visited, is_theirs: true }
}

// Gives a link that has just been opened its place in the list, and returns where the tab is.
fn Work.settle(edit self, side: Int) -> Int {
  place = @place(side)
  if not @has_new_link(side) { return place }
  @pieces.insert(place + 1, Version { piece: @shown(side), is_theirs: true })
  if @at > place { @at += 1 }
  place + 1
}

fn Work.go_to(edit self, side: Int, place: Int) {
  version = copy @pieces[place]
  if not version.is_theirs { @at = place }
  @linked[side] = if version.is_theirs { version.piece } else { none }
  @away[side] = place - @at
}

// A link to the saved piece is just the saved piece.
fn Work.open(edit self, side: Int, piece: Piece?) {
  @linked[side] = if piece == @saved() { none } else { piece }
  if @linked[side] is none { @away[side] = 0 }
}

// Makes the move in the tab, and in the model.
pub fn Work.make(edit self, move: Move, tab: BrowserTab, side: Int) {
  was_saved = @saved()
  match move {
    :change(how) => {
      var after = @shown(side)
      _ = apply(how, tab, edit after)
      if after == @shown(side) { return }

      // What had been undone is forgotten, but never the saved piece.
      place = @settle(side)
      @pieces.truncate(max(place, @at) + 1)
      before = @pieces.remove(place)
      @pieces.push(Version { ..before, is_theirs: before.is_theirs and how is :preset(_) })
      @pieces.push(Version { piece: after })
      @go_to(side, @pieces.size - 1)
    }
    :undo => if @has_new_link(side) or @place(side) > 0 {
      tab.click("Undo")
      place = @settle(side)
      @go_to(side, place - 1)
    } else {
      expect tab.is_disabled("Undo")
    }
    :redo => if not @has_new_link(side) and @place(side) + 1 < @pieces.size {
      tab.click("Redo")
      @go_to(side, @place(side) + 1)
    } else {
      expect tab.is_disabled("Redo")
    }
    :reload => {
      tab.reload()
      @open(side, copy @linked[side])
    }
    :copy_link => tab.click("Copy link")
    :open_link(link) => if tab.address() != "/#{link}" {
      tab.visit("/#{link}")
      @open(side, notation.read(link))
    }
    :peek_at(link) => if tab.address() != "/#{link}" {
      visited = copy @linked[side]
      tab.visit("/#{link}")
      @open(side, notation.read(link))
      tab.back()
      @open(side, visited)
    }
  }

  if @saved() != was_saved { @open(1 - side, copy @linked[1 - side]) }
}
