// The controls for how the piece sounds and moves.
import ./phase { Drift, max_loops }
import ./piece { Ending, LingerLoops, Settings, Tempo, max_tempo, min_tempo, passing_loops }
import ./scales { Scale }
import ./slider { Slider }
import ./studio

pub view SettingsPanel() {
  live now = studio.piece.settings

  <div class="panel settings" on.pointerdown={studio.begin_turn()}>
    <label>
      "Scale"
      <select
        value={@now.scale}
        on.change={studio.adjust(:scale, Settings { ..@now, scale: value })}
      >
        for scale in Scale.all { <option value={scale.name}>{scale.title}</option> }
      </select>
    </label>
    <label>
      "Drift"
      <select
        value={@now.drift}
        on.change={studio.adjust(:drift, Settings { ..@now, drift: value })}
      >
        for drift in Drift.all { <option value={drift.name}>{drift.title}</option> }
      </select>
    </label>
    <label class="ending">
      "Ending"
      <select value={@now.ending} on.change={studio.set_ending(value)}>
        for ending in Ending.all { <option value={ending.name}>{ending.title}</option> }
      </select>
    </label>
    <LabeledSlider
      label="Tempo"
      unit="steps a minute"
      low={min_tempo}
      high={max_tempo}
      notch={10}
      amount={@now.tempo}
      on.slide={studio.adjust(:tempo, Settings { ..@now, tempo: value })}
    />
    <LabeledSlider
      label="Linger for"
      unit="loops"
      low={passing_loops + 1}
      high={max_loops}
      amount={@now.linger_loops}
      on.slide={studio.adjust(:linger, Settings { ..@now, linger_loops: value })}
    />
  </div>
}

view LabeledSlider(
  label: Str,
  unit: Str,
  low: Int,
  high: Int,
  amount: Int,
  notch: Int = 1,
  on.slide: Int,
) {
  <label class="slider">
    <span class="row">{label} <span class="hint">"{amount} {unit}"</span></span>
    <Slider
      label={label}
      low={low}
      high={high}
      notch={notch}
      amount={amount}
      on.slide={on.slide(value)}
    />
  </label>
}
