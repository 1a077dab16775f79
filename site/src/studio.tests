// Works on the piece in two tabs, and compares what they show with what the listener has made.
import random
import test_tabs { BrowserTab, css, open_tab }
import ./listening { FakeSpeakers }
import ./speakers { Speakers }
import ./wording

with test_tabs, Speakers = FakeSpeakers {}

type Edit = note(Lead, Pitch) | linger(Lead) | lengthen | shorten | preset(Preset)
type Move = change(Edit) | undo_and_redo | reload | copy_link

// Each move comes with the tab that it's made in. Loading a page is slow, so the test has a few
// long sessions from seeds, in place of the 200 that a parameter would give it.
fn drawn_moves(seed: u32) -> List<(Int, Move)> {
  var dice = random.new(seed), moves = List<(Int, Move)>()
  for _ in 0..40 {
    choices: List<Move> = [
      :change(:note(dice.below(16), dice.below(8))),
      :change(:linger(dice.below(16))),
      :change(:lengthen),
      :change(:shorten),
      :change(:preset(Preset.all[dice.below(Preset.all.size)])),
      :undo_and_redo,
      :reload,
      :copy_link,
    ]

    moves.push((dice.below(2), choices[dice.below(choices.size)]))
  }

  moves
}

// Makes the edit on the page, and returns what `before` should become.
fn edited(tab: BrowserTab, before: Piece, how: Edit) -> Piece {
  var after = copy before
  size = before.pattern.size
  match how {
    :note(step, pitch) => {
      tab.click(css("#cell-{step % size}-{pitch}"))
      after.toggle_note(step % size, pitch)
    }
    :linger(lead) => {
      tab.click(css("#alignment-{lead % size} input"))
      after.toggle_linger(lead % size)
    }
    :lengthen => if size < 16 {
      tab.click("Add a step")
      after.add_step()
    }
    :shorten => if size > 4 {
      tab.click("Remove a step")
      after.remove_step()
    }
    :preset(preset) => {
      tab.click("New piece")
      tab.click(preset.title)
      after = preset.piece()
    }
  }

  after
}

fn expect_shown(tab: BrowserTab, due: Piece) {
  // The doubled tune in unison is the whole pattern, and is far quicker to read than the grid.
  expect tab.attribute(css("#alignment-0 .doubled"), "aria-description")
    == wording.spell(due.pattern, due.settings.scale)
  lingering = List.filled_by(due.stops.size, lead => lead).filter(lead => due.stops[lead].lingers)
  expect tab.texts(css(".mark.lingers")) == lingering.map(lead => "{lead}")
}

test "every tab has every change, whichever of them it was made in" {
  set_time_limit(240s)
  seed = u32(each(0..8))
  tabs = [open_tab("/"), open_tab("/")]
  var made = Preset.night_shift.piece()
  for (side, move) in drawn_moves(seed) {
    tab = tabs[side]
    match move {
      :change(how) => made = edited(tab, made, how)
      :undo_and_redo => if tab.is_enabled("Undo") {
        for label in ["Undo", "Redo"] { tab.click(label) }
      }
      :reload => tab.reload()
      :copy_link => tab.click("Copy link")
    }

    for either in tabs { expect_shown(either, made) }
  }

  for tab in tabs {
    tab.reload()
    expect_shown(tab, made)
  }
}
