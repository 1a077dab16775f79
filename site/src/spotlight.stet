// The tunes of the lock that's sounding, or of the one that's coming.
import icons { Icon }
import ./pattern { Lead }
import ./player
import ./pressable { Pressable }
import ./stop_choices { SkipBox, Stay }
import ./studio
import ./tune_choices { TuneChoices }
import ./wording

pub view Spotlight() {
  live is_locked = player.place.is_locked()
  live lead = player.place.lock_lead()
  live name = wording.alignment(@lead).lower_ascii()

  <section class="panel spotlight" aria-labelledby="spotlight-title">
    <header class="spread">
      <h2 id="spotlight-title">
        if @is_locked { "Hidden at {@name}" } else { "Coming at {@name}" }
      </h2>
      <Choice lead={@lead} choice={SkipBox}/>
    </header>
    <Choice lead={@lead} choice={Stay}/>
    <Choice lead={@lead}>
      view choice(pressed) { <TuneChoices lead={pressed} is_large={true}/> }
    </Choice>
    <p class="hint bell-line">{wording.bell_line(studio.piece, @lead, player.muted)}</p>
    <button class="link" on.click={Window.scroll_to("atlas-title")}>
      "See every alignment" <Icon name={icons.arrow_down}/>
    </button>
  </section>
}

// A control that stays with its alignment for as long as it's pressed. If that one is removed
// meanwhile, as by Undo, the press does nothing.
view Choice(lead: Lead, choice: view(Lead)) {
  <Pressable now={lead}>
    view control(pressed) {
      has_gone = pressed >= studio.piece.pattern.size
      <div class="choice" inert={has_gone}>
        choice(if has_gone { lead } else { pressed })
      </div>
    }
  </Pressable>
}
