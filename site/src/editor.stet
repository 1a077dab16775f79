// The panel where the pattern is written.
import icons { Icon }
import ./note_grid { NoteGrid }
import ./roll { Roll }
import ./studio

pub view Editor() {
  <section class="panel editor" aria-labelledby="editor-title">
    <header class="spread">
      <div>
        <h2 id="editor-title">"Your pattern"</h2>
        <p class="hint">"Press a square to place a note, and again for a rest."</p>
      </div>
      <Length/>
    </header>
    <NoteGrid><Roll pattern={studio.piece.pattern} gap={0.0}/></NoteGrid>
  </section>
}

view Length() {
  <div class="length">
    <button
      class="icon ghost"
      aria-label="Remove a step"
      disabled={not studio.piece.can_remove_step()}
      on.click={studio.remove_step()}
    >
      <Icon name={icons.minus}/>
    </button>
    <span>"{studio.piece.pattern.size} steps"</span>
    <button
      class="icon ghost"
      aria-label="Add a step"
      disabled={not studio.piece.can_add_step()}
      on.click={studio.add_step()}
    >
      <Icon name={icons.plus}/>
    </button>
  </div>
}
