.note-grid { display: flex; gap: 0.4rem; height: 16rem }

.names {
  display: grid;
  align-items: center;
  width: 1.7rem;
  color: var(--faint-ink);
  font-size: 0.75rem;
  text-align: right;
}

.cells { position: relative; display: flex; flex: 1; gap: 1px; min-width: 0 }
.overlay { position: absolute; inset: 0; pointer-events: none }
.step { display: grid; flex: 1; gap: 1px; min-width: 0 }

button { min-width: 0; min-height: 0; padding: 0; border-radius: 3px; background: var(--well) }

@media (hover: hover) {
  button:hover { background: color-mix(in srgb, var(--steady) 22%, var(--well)) }
}

@media (max-width: 40rem) {
  .note-grid { --note-scale: 0.72 }
}
