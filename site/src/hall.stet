// The two machines, with the dial between them.
import icons { Icon }
import ./generator { Generator }
import ./muting { Machine }
import ./player
import ./studio
import ./synchroscope { Synchroscope }

pub view Hall() {
  live position = F64(player.place.step) + player.part

  <div class="hall">
    <svg class="cables" viewBox="0 0 100 100" preserveAspectRatio="none" aria-hidden="true">
      <path class="steady" d="M 20 40 Q 33 95 45 48 M 20 52 Q 33 112 45 58"/>
      <path class="drifting" d="M 80 40 Q 67 95 55 48 M 80 52 Q 67 112 55 58"/>
    </svg>
    <Bay machine={:steady} name="Steady" position={@position}/>
    <div><Synchroscope/></div>
    <Bay machine={:drifting} name="Drifting" position={@position + player.gap}/>
  </div>
}

// One machine, and its Mute button.
view Bay(machine: Machine, name: Str, position: F64) {
  live is_muted = player.muted.has(machine)

  <div class={machine.name}>
    <button
      class="mute"
      aria-label="Mute {name}"
      aria-pressed={@is_muted}
      on.click={player.toggle_mute(machine)}
    >
      <Icon name={if @is_muted { icons.volume_x } else { icons.volume_2 }}/>"Mute"
    </button>
    <Generator
      name={name}
      pattern={studio.piece.pattern}
      position={position}
      is_running={player.is_playing}
      is_dimmed={@is_muted}
    />
  </div>
}
