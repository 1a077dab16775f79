/* Whatever holds a drawing sets its size, and --note-scale to suit. */
svg { display: block; width: 100%; height: 100%; overflow: visible; pointer-events: none }

circle { scale: var(--note-scale, 1); transform-box: fill-box; transform-origin: center }

.playhead { position: absolute; inset: 0; fill: rgb(255 255 255 / 9%) }
.steady { fill: var(--steady) }
.drifting { fill: none; stroke: var(--drifting); stroke-width: 2.5 }
.divide { stroke: var(--steel); stroke-dasharray: 3 5 }

.roll .thread line { stroke: var(--bell); stroke-width: calc(2.5px * var(--note-scale, 1)) }
.roll .bead { fill: color-mix(in srgb, var(--bell) 30%, var(--well)); stroke: var(--bell); stroke-width: 2 }

.contour line { stroke: currentColor; stroke-width: 1.25 }
.contour .bead { fill: currentColor; scale: var(--bead-scale, 0.18) }
