// The bar that starts and stops the machines, and says what they're doing.
import icons { Icon }
import ./player { Status }
import ./pressable { Pressable }
import ./slider { Slider }
import ./studio
import ./wording

pub view Transport() {
  <div class="panel transport" class.slipping={not player.place.is_locked()}>
    <Pressable now={player.status} control={PlayButton}/>
    <div class="readout">
      <strong>{wording.headline(studio.piece, player.place)}</strong>
      <span class="hint">{wording.progress(studio.piece, player.place, player.is_held)}</span>
    </div>
    <div class="controls">
      <Pressable now={player.status} control={HoldButton}/>
      <button class="ghost restart" on.click={player.go_to(0)}>
        <Icon name={icons.skip_back}/><span>"Restart"</span>
      </button>
      <label class="volume">
        <Icon name={icons.volume_2}/>
        <Slider
          label="Volume"
          low={0}
          high={100}
          amount={player.volume_percent}
          on.slide={player.set_volume(value)}
        />
      </label>
    </div>
  </div>
  if player.has_no_sound {
    <p class="alert warning" role="alert">
      "This browser can't make sound, but you can still see the tunes."
    </p>
  }
}

view PlayButton(seen: Status) {
  <button class="primary play" on.click={player.toggle_play(seen)}>
    if player.is_playing {
      <Icon name={icons.pause}/> "Pause"
    } else {
      <Icon name={icons.play}/> "Play"
    }
  </button>
}

view HoldButton(seen: Status) {
  <button class="hold" aria-pressed={player.is_held} on.click={player.toggle_hold(seen)}>
    <Icon name={if player.is_held { icons.lock } else { icons.lock_open }}/>
    if player.place.is_locked() { "Hold this lock" } else { "Hold next lock" }
  </button>
}
