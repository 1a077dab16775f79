/* A generator takes its color from the text color round it. */
svg { display: block; width: 100%; transition: filter 0.3s }

/* Opacity would let the cables show through. */
.dimmed { filter: brightness(0.55) saturate(0.5) }

.metal { fill: #22303a; stroke: var(--steel); stroke-width: 1.2 }
.fins { fill: none; stroke: #364753; stroke-width: 9; stroke-dasharray: 1 1 }
.bolts { fill: none; stroke: #6b808d; stroke-width: 4; stroke-dasharray: 0 1; stroke-linecap: round }
.well { fill: var(--well); stroke: currentColor; stroke-opacity: 0.55; stroke-width: 1.5 }
.spoke { stroke: var(--edge) }
.nut { fill: var(--steel) }

.outline { fill: currentColor; fill-opacity: 0.13; stroke: currentColor; stroke-opacity: 0.6; stroke-linejoin: round }
.peg, .first-step { fill: currentColor }
.halo { fill: white; fill-opacity: 0.75; stroke: currentColor; stroke-opacity: 0.55; stroke-width: 8 }

.pickup { stroke: var(--ink); stroke-opacity: 0.35; stroke-width: 2.5; stroke-linecap: round }
.lamp { fill: currentColor; opacity: 0.3; transition: opacity 0.4s }
.running .lamp { opacity: 1 }

text { fill: currentColor; font-size: 11px; font-weight: 600; letter-spacing: 3px; text-anchor: middle; text-transform: uppercase }

@media (max-width: 40rem) {
  text { font-size: 17px; translate: 0 2px }
}

/* The pegs still light up in turn. */
@media (prefers-reduced-motion: reduce) {
  .rotor { transform: rotate(0deg) }
  .pickup { display: none }
}
