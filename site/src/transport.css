.transport {
  position: sticky;
  top: 0;
  z-index: 2;
  display: flex;
  flex-wrap: wrap;
  gap: 0.5rem 1rem;
  align-items: center;
  padding-block: 0.55rem;
  box-shadow: 0 0.5rem 0.6rem -0.1rem rgb(0 0 0 / 45%);
}

.play { width: 7rem; height: 2.6rem; font-size: 1rem }

.readout { display: grid; flex: 1 0 11rem; line-height: 1.3; font-variant-numeric: tabular-nums }
.slipping strong { color: var(--drifting) }

.controls { display: flex; gap: 0.5rem; align-items: center; min-width: 0 }
.hold { flex: none; width: 9.25rem }
.hold[aria-pressed="true"] { color: var(--night); background: var(--drifting) }

.volume { display: flex; gap: 0.4rem; align-items: center; min-width: 0; margin: 0; color: var(--faint-ink) }
.volume :global(input) { width: 6.5rem; min-width: 0 }

@media (max-width: 26rem) {
  .transport { column-gap: 0.6rem }
  .play { width: 5.5rem; padding-inline: 0 }
  .controls { gap: 0.15rem }
}
