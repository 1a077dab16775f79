// The grid that the pattern is written on.
import widgets/list_keys
import ./pattern { Pitch, pitch_count }
import ./player
import ./studio

// `children` is drawn over the cells.
pub view NoteGrid(children: view()) {
  // The Tab key stops at just one cell, and the arrow keys move from there.
  var last_step: Size = 0
  var cursor_pitch: Pitch = 0
  live size = studio.piece.pattern.size
  live cursor_step = min(@last_step, @size - 1)
  live scale = studio.piece.settings.scale

  fn move_cursor(event: KeyEvent) {
    if list_keys.move_for(event.key, :row) is some(move) {
      @last_step = moved(move, @cursor_step, @size)
    } else if list_keys.move_for(event.key, :column) is some(move) {
      top = pitch_count - 1
      @cursor_pitch = top - moved(move, top - @cursor_pitch, pitch_count)
    } else {
      return
    }

    event.prevent_default()
    Window.focus("cell-{@cursor_step}-{@cursor_pitch}")
  }

  <div class="note-grid">
    <div class="names" aria-hidden="true">
      for pitch in reverse 0..pitch_count { <span>{@scale.note_name(pitch)}</span> }
    </div>
    <div class="cells" role="group" aria-label="Pattern" on.keydown={move_cursor(event)}>
      for step, note in studio.piece.pattern key step {
        <div class="step">
          for pitch in reverse 0..pitch_count {
            <button
              class="plain"
              id="cell-{step}-{pitch}"
              aria-label="{@scale.note_name(pitch)} on step {step + 1}"
              aria-pressed={note == pitch}
              tabindex={if (step, pitch) == (@cursor_step, @cursor_pitch) { 0 } else { -1 }}
              on.focus={
                @last_step = step
                @cursor_pitch = pitch
              }
              on.click={press(step, pitch)}
            ></button>
          }
        </div>
      }
      <div class="overlay">children()</div>
    </div>
  </div>
}

fn press(step: Size, pitch: Pitch) {
  studio.toggle_note(step, pitch)
  if studio.piece.pattern[step] == pitch { player.audition(pitch) }
}

fn moved(move: list_keys.Move, from: Size, count: Size) -> Size {
  list_keys.item_after(move, from, count, :stop, _ => true) else from
}
