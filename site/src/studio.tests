// Works on the piece in two tabs, and compares what they show with what the listener has made.
import random
import test_tabs { BrowserTab, css, open_tab }
import ./listening { FakeSpeakers }
import ./speakers { Speakers }
import ./wording

with test_tabs, Speakers = FakeSpeakers {}

type Edit = note(Lead, Pitch) | linger(Lead) | skip(Lead) | lengthen | shorten | preset(Preset)
type Move = change(Edit) | undo | redo | reload | copy_link | open_link(Text) | peek_at(Text)

const links: List<Text> = ["14.8_nHnn_dusk_brisk_200_5", "22.31_Lnnnd_rain_gentle_300_4"]

// Each move comes with the tab that it's made in. Loading a page is slow, so the test has a few
// long sessions from seeds, in place of the 200 that a parameter would give it.
fn drawn_moves(seed: u32) -> List<(Int, Move)> {
  var dice = random.new(seed), moves = List<(Int, Move)>()
  for _ in 0..40 {
    choices: List<Move> = [
      :change(:note(dice.below(16), dice.below(8))),
      :change(:linger(dice.below(16))),
      :change(:skip(dice.below(16))),
      :change(:lengthen),
      :change(:shorten),
      :change(:preset(Preset.all[dice.below(Preset.all.size)])),
      :undo,
      :undo,
      :redo,
      :reload,
      :copy_link,
      :open_link(links[0]),
      :open_link(links[1]),
      :peek_at(links[dice.below(2)]),
    ]

    moves.push((dice.below(2), choices[dice.below(choices.size)]))
  }

  moves
}

// Makes the edit on the page, and returns what `before` should become.
fn edited(tab: BrowserTab, before: Piece, how: Edit) -> Piece {
  var after = copy before
  size = before.pattern.size
  match how {
    :note(step, pitch) => {
      tab.click(css("#cell-{step % size}-{pitch}"))
      after.toggle_note(step % size, pitch)
    }
    :linger(lead) => {
      tab.click(css("#alignment-{lead % size} .linger input"))
      after.toggle_linger(lead % size)
    }
    :skip(number) => {
      lead = 1 + number % (size - 1)
      tab.click(css("#alignment-{lead} .skip input"))
      after.toggle_skip(lead)
    }
    :lengthen => if size < 16 {
      tab.click("Add a step")
      after.add_step()
    }
    :shorten => if size > 4 {
      tab.click("Remove a step")
      after.remove_step()
    }
    :preset(preset) => {
      tab.click("New piece")
      tab.click(preset.title)
      after = preset.piece()
    }
  }

  after
}

fn expect_shown(tab: BrowserTab, due: Piece) {
  // The doubled tune in unison is the whole pattern, and is far quicker to read than the grid.
  expect tab.attribute(css("#alignment-0 .doubled"), "aria-description")
    == wording.spell(due.pattern, due.settings.scale)
  lingering = List.filled_by(due.stops.size, lead => lead).filter(lead => due.stops[lead].lingers)
  expect tab.texts(css(".mark.lingers")) == lingering.map(lead => "{lead}")
  skipped = List.filled_by(due.stops.size, lead => lead).filter(lead => due.stops[lead].is_skipped)
  expect tab.texts(css(".mark.skipped")) == skipped.map(lead => "{lead}")
}

// The listener's pieces, oldest first, with the position of the one that's saved. `linked` has
// the piece that each tab is visiting.
type Work { pieces: List<Piece>, at: Int = 0, linked: List<Piece?> = [none, none] }

fn Work.shown(self, side: Int) -> Piece { @linked[side] else @pieces[@at] }

fn Work.make(edit self, move: Move, tab: BrowserTab, side: Int) {
  match move {
    :change(how) => {
      after = edited(tab, @shown(side), how)
      if after == @shown(side) { return }
      @pieces.truncate(@at + 1)
      if @linked[side].take() is some(visited) { @pieces.push(visited) }
      @pieces.push(after)
      @at = @pieces.size - 1
    }
    :undo => if @linked[side].take() is some(visited) {
      tab.click("Undo")
      @pieces.insert(@at + 1, visited)
    } else if @at > 0 {
      tab.click("Undo")
      @at -= 1
    }
    :redo => if @linked[side] is none and @at + 1 < @pieces.size {
      tab.click("Redo")
      @at += 1
    }
    :reload => tab.reload()
    :copy_link => tab.click("Copy link")
    :open_link(link) => {
      tab.visit("/#{link}")
      @linked[side] = notation.read(link)
    }
    :peek_at(link) => if tab.address() != "/#{link}" {
      tab.visit("/#{link}")
      tab.back()
    }
  }

  // A link to the saved piece is just the saved piece.
  @linked = @linked.map(visited => if visited == @pieces[@at] { none } else { visited })
}

test "every tab has every change, and a later visit can undo them all" {
  set_time_limit(240s)
  seed = u32(each(0..8))
  tabs = [open_tab("/"), open_tab("/")]
  var work = Work { pieces: [Preset.night_shift.piece()] }
  for (side, move) in drawn_moves(seed) {
    work.make(move, tabs[side], side)
    for either, tab in tabs { expect_shown(tab, work.shown(either)) }
  }

  for tab in tabs { tab.close() }
  later = open_tab("/")
  for at in reverse 0..=work.at {
    expect_shown(later, work.pieces[at])
    expect later.is_enabled("Undo") == (at > 0)
    if at > 0 { later.click("Undo") }
  }
}
