// A power station has a dial like this, to show how far one generator is ahead of another. Here
// it's also a map of the piece, with a mark for each alignment.
import ./groups
import ./pattern { Lead }
import ./player
import ./polar { around, turned }
import ./studio
import ./wording

const mark_radius = 80.0

pub view Synchroscope() {
  live size = studio.piece.pattern.size

  <svg
    viewBox="-122 -126 244 262"
    role="img"
    aria-label="Dial: {wording.headline(studio.piece, player.place)}"
  >
    <path class="metal" d="M -12 100 V 116 H 12 V 100 Z"/>
    <rect class="metal" x="-82" y="116" width="164" height="20" rx="2"/>
    <text class="plate" y="130">"Steps ahead"</text>
    <circle class="metal" r="104"/>
    <circle class="face" r="97"/>
    for group in groups.groups(studio.piece.pattern) {
      <polygon class="kinship" points={corners(group.leads, @size)}/>
    }
    <path class="needle" d="M -3.5 14 L 0 -66 L 3.5 14 Z" transform={turned(player.gap, @size)}/>
    <circle class="metal" r="7"/>
    for lead in 0..@size { <Mark lead={lead}/> }
  </svg>
}

fn corners(leads: [Lead], size: Int) -> Text {
  leads.map(lead => around(lead, size, mark_radius)).map(point => "{point.x},{point.y}").join(" ")
}

// This is a shortcut for the pointer. The keyboard has each alignment's Listen button.
view Mark(lead: Lead) {
  live stop = studio.piece.stops[lead]
  live center = around(lead, studio.piece.pattern.size, mark_radius)

  <g
    class="mark"
    role="presentation"
    class.lingers={@stop.lingers}
    class.skipped={@stop.is_skipped}
    class.rings={@stop.tune is not none}
    class.current={player.place.is_locked() and player.place.lead == lead}
    transform="translate({@center.x} {@center.y})"
    data-tip={wording.plan_at(studio.piece, lead)}
    on.click={player.listen_at(lead)}
  >
    <circle r="11.5"/>
    <text y="4">"{lead}"</text>
    if @stop.is_skipped { <path class="stroke" d="M -8 8 L 8 -8"/> }
  </g>
}
