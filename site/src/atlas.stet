// Every alignment with its tunes, grouped by the combined pattern that it makes.
import icons { Icon }
import ./groups { Group }
import ./pattern { Lead }
import ./player
import ./roll { Roll }
import ./stop_choices { SkipBox, Stay }
import ./studio
import ./tune_choices { TuneChoices }
import ./wording

pub view Atlas() {
  live found = groups.groups(studio.piece.pattern)

  <section class="atlas" aria-labelledby="atlas-title">
    <header>
      <h2 id="atlas-title">
        "{studio.piece.pattern.size} alignments, "
        {@found.size.with_noun("combined pattern", "combined patterns")}
      </h2>
      <p class="hint">
        "Tick the ones to linger on or skip, and pick a tune for the bell to bring forward. "
        match studio.piece.settings.ending {
          :go_round => "The whole way round takes "
          :end_at_unison => "From the opening to the end takes "
        }
        <span class="lap">{wording.total_time(studio.piece)}</span> "."
      </p>
    </header>
    <div class="groups">
      for group in @found { <GroupPanel group={group}/> }
    </div>
  </section>
}

view GroupPanel(group: Group) {
  live caption = wording.group_caption(studio.piece.pattern, group)

  // With an odd number of steps, unison has no other lone alignment to stand beside.
  live is_odd_one_out = group.leads.size == 1 and studio.piece.pattern.size % 2 == 1

  <div
    class="panel group"
    class.double={group.leads.size == 2 or @is_odd_one_out}
    class.crowd={group.leads.size > 2}
    role="group"
    aria-label={@caption}
  >
    <p class="caption">{@caption}</p>
    <div class="members">
      for lead in group.leads { <Alignment lead={lead}/> }
    </div>
  </div>
}

view Alignment(lead: Lead) {
  live name = wording.alignment(lead)
  live is_current = player.place.is_locked() and player.place.lead == lead
  live is_skipped = studio.piece.stops[lead].is_skipped

  <article id="alignment-{lead}" aria-current={@is_current} class.skipped={@is_skipped}>
    <header>
      <button
        class="icon small listen"
        aria-label="Listen at {@name}"
        on.click={player.listen_at(lead)}
      >
        <Icon name={icons.play}/>
      </button>
      <h3>{@name}</h3>
      <SkipBox lead={lead}/>
    </header>
    <Stay lead={lead}/>
    <div class="picture">
      <Roll pattern={studio.piece.pattern} gap={F64(lead)} tune={studio.piece.featured(lead)}/>
    </div>
    <TuneChoices lead={lead}/>
  </article>
}
