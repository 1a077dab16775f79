// Works on the piece in two tabs, and compares what they show with what the listener has made.
import random
import test_tabs { BrowserTab, css, open_tab }
import ./helpers/editing { Change, apply }
import ./helpers/fake_speakers { FakeSpeakers }
import ./helpers/readings { saved_line }
import ./speakers { Speakers }
import ./wording

with test_tabs, Speakers = FakeSpeakers {}

type Move = change(Change) | undo | redo | reload | copy_link | open_link(Text) | peek_at(Text)

const links: List<Text> = ["14.8_nHnn_dusk_brisk_200_5", "22.31_Lnnnd_rain_gentle_300_4"]

// Each move comes with the tab that it's made in. Loading a page is slow, so the test has a few
// long sessions from seeds, in place of the 200 that a parameter would give it.
fn drawn_moves(seed: u32) -> List<(Int, Move)> {
  var dice = random.new(seed), moves = List<(Int, Move)>()
  for _ in 0..40 {
    choices: List<Move> = [
      :change(:note(dice.below(16), dice.below(8))),
      :change(:linger(dice.below(16))),
      :change(:skip(dice.below(16))),
      :change(:lengthen),
      :change(:shorten),
      :change(:preset(Preset.all[dice.below(Preset.all.size)])),
      :undo,
      :undo,
      :redo,
      :reload,
      :copy_link,
      :open_link(links[0]),
      :open_link(links[1]),
      :peek_at(links[dice.below(2)]),
    ]

    moves.push((dice.below(2), choices[dice.below(choices.size)]))
  }

  moves
}

fn expect_shown(tab: BrowserTab, due: Piece) {
  // The doubled tune in unison is the whole pattern, and is far quicker to read than the grid.
  expect tab.attribute(css("#alignment-0 .doubled"), "aria-description")
    == wording.spell(due.pattern, due.settings.scale)
  lingering = List.filled_by(due.stops.size, lead => lead).filter(lead => due.stops[lead].lingers)
  expect tab.texts(css(".mark.lingers")) == lingering.map(lead => "{lead}")
  skipped = List.filled_by(due.stops.size, lead => lead).filter(lead => due.stops[lead].is_skipped)
  expect tab.texts(css(".mark.skipped")) == skipped.map(lead => "{lead}")
}

// A piece that Undo or Redo can reach. It's theirs if it came from a link and wasn't changed.
data Version { piece: Piece, is_theirs: Bool = false }

// The pieces, oldest first, with the position of the one that's saved. `linked` has the link's
// piece that each tab shows, and `away` is how far Undo and Redo have taken it from the saved one.
type Work {
  pieces: List<Version> = [Version { piece: Preset.night_shift.piece() }],
  at: Int = 0,
  linked: List<Piece?> = [none, none],
  away: List<Int> = [0, 0],
}

fn Work.saved(self) -> Piece { @pieces[@at].piece }
fn Work.shown(self, side: Int) -> Piece { @linked[side] else @saved() }

// A tab loses its place if another has put one of the listener's own pieces in the way.
fn Work.place(self, side: Int) -> Int {
  place = @at + @away[side]
  for i in min(place, @at)..=max(place, @at) {
    if i != @at and @pieces.get(i)?.is_theirs != true { return @at }
  }

  place
}

fn Work.has_new_link(self, side: Int) -> Bool {
  visited = @linked[side] else return false
  @pieces[@place(side)] != Version { piece: visited, is_theirs: true }
}

// Gives a link that has just been opened its place in the list, and returns where the tab is.
fn Work.settle(edit self, side: Int) -> Int {
  place = @place(side)
  if not @has_new_link(side) { return place }
  @pieces.insert(place + 1, Version { piece: @shown(side), is_theirs: true })
  if @at > place { @at += 1 }
  place + 1
}

fn Work.go_to(edit self, side: Int, place: Int) {
  version = copy @pieces[place]
  if not version.is_theirs { @at = place }
  @linked[side] = if version.is_theirs { version.piece } else { none }
  @away[side] = place - @at
}

// A link to the saved piece is just the saved piece.
fn Work.open(edit self, side: Int, piece: Piece?) {
  @linked[side] = if piece == @saved() { none } else { piece }
  if @linked[side] is none { @away[side] = 0 }
}

fn Work.make(edit self, move: Move, tab: BrowserTab, side: Int) {
  was_saved = @saved()
  match move {
    :change(how) => {
      var after = @shown(side)
      _ = apply(how, tab, edit after)
      if after == @shown(side) { return }

      // What had been undone is forgotten, but never the saved piece.
      place = @settle(side)
      @pieces.truncate(max(place, @at) + 1)
      before = @pieces.remove(place)
      @pieces.push(Version { ..before, is_theirs: before.is_theirs and how is :preset(_) })
      @pieces.push(Version { piece: after })
      @go_to(side, @pieces.size - 1)
    }
    :undo => if @has_new_link(side) or @place(side) > 0 {
      tab.click("Undo")
      place = @settle(side)
      @go_to(side, place - 1)
    } else {
      expect tab.is_disabled("Undo")
    }
    :redo => if not @has_new_link(side) and @place(side) + 1 < @pieces.size {
      tab.click("Redo")
      @go_to(side, @place(side) + 1)
    } else {
      expect tab.is_disabled("Redo")
    }
    :reload => {
      tab.reload()
      @open(side, copy @linked[side])
    }
    :copy_link => tab.click("Copy link")
    :open_link(link) => if tab.address() != "/#{link}" {
      tab.visit("/#{link}")
      @open(side, notation.read(link))
    }
    :peek_at(link) => if tab.address() != "/#{link}" {
      visited = copy @linked[side]
      tab.visit("/#{link}")
      @open(side, notation.read(link))
      tab.back()
      @open(side, visited)
    }
  }

  if @saved() != was_saved { @open(1 - side, copy @linked[1 - side]) }
}

fn try_session(moves: [(Int, Move)]) {
  tabs = [open_tab("/"), open_tab("/")]
  var work = Work {}, unchanged = Set.of(links)
  at_first = notation.write(work.saved())
  for (side, move) in moves {
    before = work.shown(side)
    work.make(move, tabs[side], side)
    for either, tab in tabs { expect_shown(tab, work.shown(either)) }
    stored = saved_line(tabs[side]) else at_first
    expect stored == notation.write(work.saved())
    if work.linked[side] is some(piece) {
      expect tabs[side].address() == "/#{notation.write(piece)}"
    }

    // Whatever the model says, a link's piece is never saved until the listener has changed it.
    if move is :change(how) and how is not :preset(_) and work.shown(side) != before {
      _ = unchanged.swap_remove(notation.write(before))
    }

    expect not unchanged.has(stored)
  }

  for tab in tabs { tab.close() }
  later = open_tab("/")
  var mine = work.saved()
  for at in reverse 0..=work.at {
    version = work.pieces[at]
    if not version.is_theirs { mine = version.piece }
    expect_shown(later, version.piece)
    expect (saved_line(later) else at_first) == notation.write(mine)
    expect later.is_enabled("Undo") == (at > 0)
    if at > 0 { later.click("Undo") }
  }
}

test "every tab has every change, and a later visit can undo them all" {
  set_time_limit(240s)
  try_session(drawn_moves(u32(each(0..8))))
}

// The moves above change a link's piece too soon to go back and forth over it much.
fn drawn_comparisons(seed: u32) -> List<(Int, Move)> {
  var dice = random.new(seed), moves: List<(Int, Move)> = [(0, :change(:preset(:seven_pylons)))]
  for _ in 0..50 {
    link = links[dice.below(2)]
    seldom: List<Move> = [:change(:linger(0)), :change(:preset(:millrace)), :reload, :peek_at(link)]
    choices: List<Move> = [:undo, :undo, :redo, :redo, :open_link(link), seldom[dice.below(4)]]
    moves.push((dice.below(4) / 3, choices[dice.below(choices.size)]))
  }

  moves
}

test "however links are compared and replaced, in either tab, only the listener's own are saved" {
  set_time_limit(240s)
  try_session(drawn_comparisons(u32(each(0..8))))
}
