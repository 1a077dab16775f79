// Whether the piece visits an alignment, and how long it stays.
import ./pattern { Lead }
import ./phase { max_loops }
import ./piece { LingerLoops, passing_loops }
import ./pressable { OpensOnPress }
import ./studio
import ./wording

pub view Stay(lead: Lead) {
  <div class="stay">
    <LingerBox lead={lead}/>
    if studio.piece.stops[lead].lingers {
      // The key closes an open list if the page moves on, so its choice can't go somewhere else.
      <LoopsList key={lead} lead={lead}/>
    } else {
      <span class="hint">"{passing_loops} loops"</span>
    }
  </div>
}

view LoopsList(lead: Lead) {
  live chosen: LingerLoops? = studio.piece.stops[lead].own_loops

  <OpensOnPress>
    <select
      aria-label="Loops at {wording.alignment(lead)}"
      value={@chosen}
      on.change={studio.set_own_loops(lead, value)}
    >
      <option value="">"Linger for ({studio.piece.settings.linger_loops})"</option>
      for loops in passing_loops + 1..=max_loops {
        <option value="{loops}">"{loops} loops"</option>
      }
    </select>
  </OpensOnPress>
}

view LingerBox(lead: Lead) {
  <label class="linger">
    <input
      type="checkbox"
      aria-label="Linger at {wording.alignment(lead)}"
      checked={studio.piece.stops[lead].lingers}
      on.change={studio.toggle_linger(lead)}
    />
    "Linger"
  </label>
}

// Unison can't be skipped.
pub view SkipBox(lead: Lead) {
  if lead > 0 {
    <label class="skip">
      <input
        type="checkbox"
        aria-label="Skip at {wording.alignment(lead)}"
        checked={studio.piece.stops[lead].is_skipped}
        on.change={studio.toggle_skip(lead)}
      />
      "Skip"
    </label>
  }
}
