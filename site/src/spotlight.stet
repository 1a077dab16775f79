// The tunes of the lock that's sounding, or of the one that's coming.
import icons { Icon }
import ./player
import ./stop_choices { SkipBox, Stay }
import ./studio
import ./tune_choices { TuneChoices }
import ./wording

pub view Spotlight() {
  live is_locked = player.place.is_locked()
  live lead = player.place.lock_lead()
  live name = wording.alignment(@lead).lower_ascii()

  <section class="panel spotlight" aria-labelledby="spotlight-title">
    <header class="spread">
      <h2 id="spotlight-title">
        if @is_locked { "Hidden at {@name}" } else { "Coming at {@name}" }
      </h2>
      <SkipBox lead={@lead}/>
    </header>
    <Stay lead={@lead}/>
    <TuneChoices lead={@lead} is_large={true}/>
    <p class="hint bell-line">{wording.bell_line(studio.piece, @lead, player.muted)}</p>
    <button class="link" on.click={Window.scroll_to("atlas-title")}>
      "See every alignment" <Icon name={icons.arrow_down}/>
    </button>
  </section>
}
