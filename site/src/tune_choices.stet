// An alignment's three hidden tunes, as buttons that give one to the bell.
import icons { Icon }
import ./pattern { Lead }
import ./roll { Contour }
import ./studio
import ./tunes { Tune }
import ./wording

pub view TuneChoices(lead: Lead, is_large: Bool = false) {
  <div class="tunes" class.large={is_large}>
    for tune in Tune.all {
      <TuneChoice lead={lead} tune={tune} is_explained={is_large}/>
    }
  </div>
}

view TuneChoice(lead: Lead, tune: Tune, is_explained: Bool) {
  live notes = tunes.extract(studio.piece.pattern, lead, tune)
  live is_silent = @notes.all(note => note is none)
  live is_chosen = studio.piece.stops[lead].tune == tune

  // An edit can empty the tune that's chosen, and it still has to be possible to let that go.
  <button
    class="plain tune {tune.name}"
    aria-label="{tune.title} tune at {wording.alignment(lead)}"
    aria-description={wording.spell(@notes, studio.piece.settings.scale)}
    aria-pressed={@is_chosen}
    disabled={@is_silent and not @is_chosen}
    on.click={studio.toggle_tune(lead, tune)}
  >
    <span class="title">
      {tune.title}
      if @is_chosen { <Icon name={icons.bell}/> }
      if is_explained { <small>{tune.meaning}</small> }
    </span>
    if @is_silent {
      <span class="silent">"no notes here"</span>
    } else {
      <span class="shape"><Contour notes={@notes}/></span>
    }
  </button>
}
