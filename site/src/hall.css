/* The margin closes the page's gap, so that the machines stand on the bar below. */
.hall {
  position: relative;
  display: flex;
  justify-content: space-between;
  justify-self: center;
  width: min(100%, 58rem);
  margin: -0.25rem 0 -1rem;
}

.hall > div { position: relative; width: min(33%, 14.5rem) }

.steady { color: var(--steady) }
.drifting { color: var(--drifting) }

.cables { position: absolute; inset: 0; width: 100%; height: 100% }
.cables path { fill: none; stroke: currentColor; stroke-opacity: 0.4; stroke-width: 2.5; vector-effect: non-scaling-stroke }
