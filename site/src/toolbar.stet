// The buttons that act on the whole piece.
import icons { Icon }
import widgets/menus
import ./guide { Guide }
import ./piece { Piece }
import ./player
import ./presets { Preset }
import ./sharing
import ./studio

fn start_with(piece: Piece) {
  studio.load(piece)
  player.go_to(0)
}

pub view Toolbar() {
  <div class="row">
    <Guide/>
    <button
      class="icon ghost"
      aria-label="Undo"
      data-tip="Undo"
      disabled={not studio.can_undo}
      on.click={studio.undo()}
    >
      <Icon name={icons.undo_2}/>
    </button>
    <button
      class="icon ghost"
      aria-label="Redo"
      data-tip="Redo"
      disabled={not studio.can_redo}
      on.click={studio.redo()}
    >
      <Icon name={icons.redo_2}/>
    </button>
    <menus.Menu>
      view label() { "New piece" <Icon name={icons.chevron_down}/> }
      <menus.MenuItem on.click={start_with(studio.blank())}>"Empty grid"</menus.MenuItem>
      <menus.MenuItem on.click={start_with(studio.surprise())}>"Surprise me"</menus.MenuItem>
      <hr/>
      for preset in Preset.all {
        <menus.MenuItem on.click={start_with(preset.piece())}>{preset.title}</menus.MenuItem>
      }
    </menus.Menu>
    <button on.click={sharing.copy_link()}><Icon name={icons.link}/>"Copy link"</button>
    <button on.click={sharing.save_midi()}><Icon name={icons.download}/>"Save MIDI"</button>
  </div>
}
