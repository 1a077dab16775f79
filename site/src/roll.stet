// Drawings of notes, with time running across and pitch running up. Positions are percentages, so
// a drawing fills any box and its notes stay round.
import ./pattern { Pattern, Pitch, pitch_count }
import ./tunes

fn across(step: F64, size: Size) -> Text {
  turns = (step + 0.5) / F64(size)
  percent(turns - turns.floor())
}

fn down(pitch: F64) -> Text { percent(1.0 - (pitch + 0.5) / F64(pitch_count)) }

fn percent(share: F64) -> Text { "{(share * 100.0).to_fixed(2)}%" }

data Spot { key step: Size, x: Text, y: Text }

// Where the notes fall, for a player who is `gap` steps ahead.
fn spots(notes: [Pitch?], gap: F64 = 0.0) -> List<Spot> {
  var found = List<Spot>()
  for step, note in notes {
    pitch = note else continue
    found.push(Spot { step, x: across(F64(step) - gap, notes.size), y: down(F64(pitch)) })
  }

  found
}

// The steady generator's notes are dots and the drifting one's are rings, so a doubled note is a
// dot in a ring.
pub view Roll(pattern: Pattern, gap: F64, tune: [Pitch?] = []) {
  live divide = down(F64(tunes.split(pattern)) - 0.5)

  <svg class="roll" aria-hidden="true">
    <line class="divide" x1="0" x2="100%" y1={@divide} y2={@divide}/>
    <Thread notes={tune}/>
    for spot in spots(pattern, gap: gap) {
      <circle class="drifting" cx={spot.x} cy={spot.y} r="10"/>
    }
    for spot in spots(pattern) { <circle class="steady" cx={spot.x} cy={spot.y} r="6.5"/> }
  </svg>
}

// Lights the step that's sounding.
pub view Playhead(step: Size, size: Size) {
  <svg class="playhead" aria-hidden="true">
    <rect x={percent(F64(step) / F64(size))} width={percent(1.0 / F64(size))} height="100%" rx="3"/>
  </svg>
}

// A tune's shape by itself.
pub view Contour(notes: [Pitch?]) {
  <svg class="contour" aria-hidden="true"><Thread notes={notes}/></svg>
}

// A tune's notes, joined up.
view Thread(notes: [Pitch?]) {
  live beads = spots(notes)

  <g class="thread">
    for i, bead in @beads {
      if @beads.get(i + 1) is some(next) {
        <line x1={bead.x} y1={bead.y} x2={next.x} y2={next.y}/>
      }
      <circle class="bead" cx={bead.x} cy={bead.y} r="15"/>
    }
  </g>
}
