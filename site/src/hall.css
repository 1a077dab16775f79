/* The margin makes room for the Mute buttons, and closes the page's gap below, so that the machines
   stand on the bar. */
.hall {
  position: relative;
  display: flex;
  justify-content: space-between;
  justify-self: center;
  width: min(100%, 58rem);
  margin: 2.5rem 0 -1rem;
}

.hall > div { position: relative; width: min(33%, 14.5rem) }

.steady { color: var(--steady) }
.drifting { color: var(--drifting) }

.mute { position: absolute; inset: auto 0 calc(100% + 0.15rem); width: 5.5rem; height: 2.75rem; margin-inline: auto; padding-inline: 0 }
.mute[aria-pressed="true"] { color: var(--night) }
.steady .mute[aria-pressed="true"] { background: var(--steady) }
.drifting .mute[aria-pressed="true"] { background: var(--drifting) }

.cables { position: absolute; inset: 0; width: 100%; height: 100% }
.cables path { fill: none; stroke: currentColor; stroke-opacity: 0.4; stroke-width: 2.5; vector-effect: non-scaling-stroke }

/* A wide window has room for the buttons beside the machines. */
@media (min-width: 73rem) {
  .hall { margin-top: -0.25rem }
  .steady .mute { inset: auto 100% 0.75rem auto }
  .drifting .mute { inset: auto auto 0.75rem 100% }
}
