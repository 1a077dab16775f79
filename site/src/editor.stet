// The panel where the pattern is written. The drifting generator's copy slides across it.
import icons { Icon }
import ./muting
import ./note_grid { NoteGrid }
import ./player
import ./roll { Playhead, Roll }
import ./studio

pub view Editor() {
  live tune = if player.place.is_locked() {
    muting.bell_tune(studio.piece, player.place.lead, player.muted)
  } else {
    []
  }

  <section class="panel editor" aria-labelledby="editor-title">
    <header class="spread">
      <div>
        <h2 id="editor-title">"Your pattern"</h2>
        <p class="hint">"Press a square to place a note, and again for a rest."</p>
      </div>
      <Length/>
    </header>
    <NoteGrid>
      if player.is_playing {
        <Playhead step={player.place.step} size={player.place.size}/>
      }
      <Roll pattern={studio.piece.pattern} gap={player.gap} tune={@tune}/>
    </NoteGrid>
    <p class="hint legend">
      <span class="dot">"Steady generator"</span>
      <span class="ring">"Drifting generator"</span>
      <span class="trace">"The bell's tune"</span>
      <span class="dashes">"Between high and low"</span>
    </p>
  </section>
}

view Length() {
  <div class="length">
    <button
      class="icon ghost"
      aria-label="Remove a step"
      disabled={not studio.piece.can_remove_step()}
      on.click={studio.remove_step()}
    >
      <Icon name={icons.minus}/>
    </button>
    <span>"{studio.piece.pattern.size} steps"</span>
    <button
      class="icon ghost"
      aria-label="Add a step"
      disabled={not studio.piece.can_add_step()}
      on.click={studio.add_step()}
    >
      <Icon name={icons.plus}/>
    </button>
  </div>
}
