// A drawing of one machine. The pattern is set in pegs on its rotor, with the high notes nearest
// the rim, and each peg sounds as it passes the pickup at the top.
import ./pattern { Pattern }
import ./polar { Point, around, turned }

data Peg { key step: Size, place: Point }

fn pegs_of(pattern: Pattern) -> List<Peg> {
  var pegs = List<Peg>()
  for step, note in pattern {
    pitch = note else continue
    pegs.push(Peg { step, place: around(step, pattern.size, 30.0 + 7.5 * F64(pitch)) })
  }

  pegs
}

// A peg is brightest at the pickup, and is dark again a step and a half later.
fn glow(step: Size, position: F64, size: Size) -> F64 {
  turns = (position - F64(step)) / F64(size)
  max(0.0, 1.0 - (turns - turns.floor()) * F64(size) / 1.5)
}

// `position` is how many steps the rotor has turned.
pub view Generator(name: Str, pattern: Pattern, position: F64, is_running: Bool, is_dimmed: Bool) {
  live pegs = pegs_of(pattern)
  live outline = @pegs.map(peg => "{peg.place.x},{peg.place.y}").join(" ")

  <svg
    viewBox="-122 -126 244 262"
    role="img"
    aria-label="{name} generator"
    class.running={is_running}
    class.dimmed={is_dimmed}
  >
    <Housing name={name}/>
    <g class="rotor" transform={turned(-position, pattern.size)}>
      for step in 0..pattern.size {
        <path class="spoke" d="M 0 -16 V -93" transform={turned(F64(step), pattern.size)}/>
      }
      <path class="first-step" d="M -6 -94 H 6 L 0 -85 Z"/>
      <polygon class="outline" points={@outline}/>
      for peg in @pegs {
        if is_running {
          <circle
            class="halo"
            cx={peg.place.x}
            cy={peg.place.y}
            r="11"
            opacity={glow(peg.step, position, pattern.size)}
          />
        }
        <circle class="peg" cx={peg.place.x} cy={peg.place.y} r="4.5"/>
      }
      <circle class="metal" r="16"/>
      <path class="nut" d="M 0 -8 L 7 -4 V 4 L 0 8 L -7 4 V -4 Z"/>
    </g>
    <path class="pickup" d="M 0 -100 V -22"/>
    <rect class="metal" x="-17" y="-124" width="34" height="27" rx="4"/>
    <circle class="lamp" cy="-110.5" r="5.5"/>
  </svg>
}

view Housing(name: Str) {
  <path class="metal" d="M -72 70 L -100 117 H 100 L 72 70 Z"/>
  <circle class="fins" r="111" pathLength="120"/>
  <circle class="metal" r="107"/>
  <circle class="bolts" r="101" pathLength="16"/>
  <circle class="well" r="94"/>
  <rect class="metal" x="-112" y="116" width="224" height="20" rx="2"/>
  <text y="130">{name}</text>
}
