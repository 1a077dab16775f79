// A few words on what to listen for.
import icons { Icon }
import widgets/dialog
import widgets/shortcuts
import ./keys

pub view Guide() {
  var is_open = false

  <button
    class="icon ghost"
    aria-label="How it works"
    data-tip="How it works"
    on.click={@is_open = true}
  >
    <Icon name={icons.info}/>
  </button>
  if @is_open {
    <dialog.Dialog aria-labelledby="guide-title" on.close={@is_open = false}>
      <div class="stack">
        <header class="spread">
          <h2 id="guide-title">"What to listen for"</h2>
          <button class="icon ghost" aria-label="Close" on.click={@is_open = false}>
            <Icon name={icons.x}/>
          </button>
        </header>
        <p>
          "The generators begin in unison. Then one runs a little fast, so you hear an echo and "
          "then a blur, until it has gained exactly one step and locks in. It runs faster to pass "
          "any alignments that you skip. Once it has gained a whole loop, they're in unison again."
        </p>
        <p>
          "At each lock your ear loses track of who plays what. It strings the high notes into "
          "one tune, the low notes into another, and the notes that both play into a third. Pick "
          "one, and a bell plays along. Then press it again, and see if you can still hear it."
        </p>
        <p>
          "Being three steps ahead sounds like being three steps behind, with the machines "
          "swapped. That's why most alignments come in pairs, which the dial joins with a line."
        </p>
        <p>
          "To hear that both play the same pattern, mute one and then the other. A muted machine "
          "keeps its place, and the bell leaves out the notes that only it was playing."
        </p>
        <shortcuts.Sheet commands={keys.commands}/>
      </div>
    </dialog.Dialog>
  }
}
