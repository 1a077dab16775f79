// Every way to change a piece on the page.
import test_tabs { BrowserTab, css }
import ../pattern { Lead, Pitch }
import ../phase { Drift }
import ../piece { Ending, LingerLoops, Piece }
import ../presets { Preset }
import ../scales { Scale }
import ../tunes { Tune }

// The slider's notches are ten steps a minute apart.
pub type TempoNotch = Int where 12 <= it <= 48

pub type Change =
  | note(step: Lead, pitch: Pitch)
  | linger(Lead)
  | own_loops(Lead, LingerLoops?)
  | skip(Lead)
  | tune(Lead, Tune)
  | lengthen
  | shorten
  | tempo(TempoNotch)
  | drift(Drift)
  | scale(Scale)
  | ending(Ending)
  | linger_for(LingerLoops)
  | preset(Preset)

// Makes the change on the page and in `piece`. Returns the knob's label, if it turned one.
pub fn apply(change: Change, tab: BrowserTab, edit piece: Piece) -> Text? {
  size = piece.pattern.size
  match change {
    :note(step, pitch) => {
      tab.click(css("#cell-{step % size}-{pitch}"))
      piece.toggle_note(step % size, pitch)
    }
    :linger(lead) => {
      tab.click(css("#alignment-{lead % size} .linger input"))
      piece.toggle_linger(lead % size)
    }
    :own_loops(lead, loops) => if piece.stops[lead % size].lingers {
      following = "Linger for ({piece.settings.linger_loops})"
      tab.type(
        css("#alignment-{lead % size} select"),
        loops.map(own => "{own} loops") else following,
      )
      piece.set_own_loops(lead % size, loops)
    }
    :skip(number) => {
      lead = 1 + number % (size - 1)
      tab.click(css("#alignment-{lead} .skip input"))
      piece.toggle_skip(lead)
    }
    :tune(lead, tune) => {
      button = css("#alignment-{lead % size} .{tune.name}")
      if tab.is_disabled(button) { return none }
      tab.click(button)
      piece.toggle_tune(lead % size, tune)
    }
    :lengthen => if size < 16 {
      tab.click("Add a step")
      piece.add_step()
    }
    :shorten => if size > 4 {
      tab.click("Remove a step")
      piece.remove_step()
    }
    :preset(preset) => {
      choose_new_piece(tab, preset.title)
      piece = preset.piece()
    }
    :tempo(notch) => {
      piece.settings.tempo = notch * 10
      return turn(tab, "Tempo", "{notch * 10}")
    }
    :drift(drift) => {
      piece.settings.drift = drift
      return turn(tab, "Drift", drift.title)
    }
    :scale(scale) => {
      piece.settings.scale = scale
      return turn(tab, "Scale", scale.title)
    }
    :ending(ending) => {
      tab.type("Ending", ending.title)
      piece.settings.ending = ending
    }
    :linger_for(loops) => {
      piece.settings.linger_loops = loops
      return turn(tab, "Linger for", "{loops}")
    }
  }

  none
}

fn turn(tab: BrowserTab, knob: Str, value: Str) -> Text {
  tab.type(knob, value)
  knob
}

pub fn choose_new_piece(tab: BrowserTab, choice: Str) {
  tab.click("New piece")
  tab.click(choice)
}
