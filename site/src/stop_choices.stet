// Whether the piece visits an alignment, and how long it stays.
import ./pattern { Lead }
import ./studio
import ./wording

pub view LingerBox(lead: Lead) {
  <label class="linger">
    <input
      type="checkbox"
      aria-label="Linger at {wording.alignment(lead)}"
      checked={studio.piece.stops[lead].lingers}
      on.change={studio.toggle_linger(lead)}
    />
    "Linger"
  </label>
}

// Unison can't be skipped.
pub view SkipBox(lead: Lead) {
  if lead > 0 {
    <label class="skip">
      <input
        type="checkbox"
        aria-label="Skip at {wording.alignment(lead)}"
        checked={studio.piece.stops[lead].is_skipped}
        on.change={studio.toggle_skip(lead)}
      />
      "Skip"
    </label>
  }
}
