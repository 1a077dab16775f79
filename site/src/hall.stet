// The two machines, with the dial between them.
import ./generator { Generator }
import ./player
import ./studio
import ./synchroscope { Synchroscope }

pub view Hall() {
  live position = F64(player.place.step) + player.part

  <div class="hall">
    <svg class="cables" viewBox="0 0 100 100" preserveAspectRatio="none" aria-hidden="true">
      <path class="steady" d="M 20 40 Q 33 95 45 48 M 20 52 Q 33 112 45 58"/>
      <path class="drifting" d="M 80 40 Q 67 95 55 48 M 80 52 Q 67 112 55 58"/>
    </svg>
    <div class="steady">
      <Generator
        name="Steady"
        pattern={studio.piece.pattern}
        position={@position}
        is_running={player.is_playing}
      />
    </div>
    <div><Synchroscope/></div>
    <div class="drifting">
      <Generator
        name="Drifting"
        pattern={studio.piece.pattern}
        position={@position + player.gap}
        is_running={player.is_playing}
      />
    </div>
  </div>
}
