.transport {
  position: sticky;
  top: 0;
  z-index: 2;
  display: flex;
  flex-wrap: wrap;
  gap: 0.5rem 1rem;
  align-items: center;
  padding-block: 0.55rem;
  box-shadow: 0 0.5rem 0.6rem -0.1rem rgb(0 0 0 / 45%);
}

.play { width: 7rem; height: 2.6rem; font-size: 1rem }

/* The words never wrap or ask for more room, since that would move the controls as they change. */
.readout { display: grid; flex: 1 0 12.5rem; min-width: 0; line-height: 1.3; font-variant-numeric: tabular-nums }
.readout > * { overflow: hidden; white-space: nowrap; text-overflow: ellipsis }
.slipping strong { color: var(--drifting) }

.controls { display: flex; flex-wrap: wrap; gap: 0.5rem; align-items: center; min-width: 0 }
.hold { flex: none; width: 9.25rem }
.hold[aria-pressed="true"] { color: var(--night); background: var(--drifting) }

/* It takes a line of its own if there isn't room for its icon and 60 px of slider. */
.volume {
  display: flex;
  flex: 1 0 calc(1.5rem + 60px);
  gap: 0.4rem;
  align-items: center;
  min-width: 0;
  margin: 0;
  color: var(--faint-ink);
}

.volume :global(input) { width: 6.5rem; min-width: 0 }

@media (max-width: 26rem) {
  .transport { column-gap: 0.6rem }
  .play { width: 5.5rem; padding-inline: 0 }
  .readout { flex-basis: 10rem }
  .controls { gap: 0.15rem }
}

@media (width < 24.25rem) {
  .hold { width: 8.5rem; padding-inline: 0 }
  .restart { padding-inline: 0.3rem }
}

@media (width < 22.5rem) {
  .play { width: 5rem }
  .readout strong { font-size: 0.875rem }
  .restart { width: 2.75rem }
  .restart span { position: absolute; width: 1px; overflow: hidden; clip-path: inset(50%) }
}
