.tunes { display: grid; gap: 3px }

.tune {
  display: grid;
  grid-template-columns: 4.3rem minmax(0, 1fr);
  gap: 0;
  align-items: center;
  min-height: 2.25rem;
  padding: 0.2rem 0.4rem;
  border: 1px solid transparent;
  border-radius: 6px;
  color: var(--faint-ink);
  background: rgb(255 255 255 / 4%);
  font-size: 0.8rem;
  text-align: left;
  transition: color 0.2s, background-color 0.2s;
}

.tune:enabled:hover { border-color: currentColor }
.tune:disabled { background: none; opacity: 0.6 }

.tune[aria-pressed="true"] {
  color: var(--bell);
  background: color-mix(in srgb, var(--bell) 14%, transparent);
}

.title { display: flex; gap: 0.25rem; align-items: center }
.shape { height: 1.6rem }
.silent { font-style: italic; text-align: center }

.large { grid-auto-rows: 1fr; gap: 0.4rem }
.large .tune { grid-template-columns: minmax(0, 1fr); grid-template-rows: auto 1fr; padding: 0.35rem 0.6rem 0.5rem }
.large .title { gap: 0.4rem; font-size: 0.95rem }
.large .tune:not([aria-pressed="true"]) .title { color: var(--ink) }
.large .shape { --bead-scale: 0.26; height: 2.1rem }
.large small { margin-left: auto; color: var(--faint-ink); font-size: 0.75rem }
