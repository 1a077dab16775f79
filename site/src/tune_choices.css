.tunes { display: grid; gap: 3px }

/* The shape is as wide as the card's picture, so that their steps line up. */
.tune {
  display: grid;
  grid-template-columns: minmax(0, 1fr);
  grid-template-rows: auto 1fr;
  gap: 0;
  align-items: center;
  padding: 0.15rem calc(var(--picture-inset) - 1px) 0.3rem;
  border: 1px solid transparent;
  border-radius: 6px;
  color: var(--faint-ink);
  background: rgb(255 255 255 / 4%);
  font-size: 0.8rem;
  line-height: 1.2;
  text-align: left;
  transition: color 0.2s, background-color 0.2s;
}

.tune:enabled:hover { border-color: currentColor }
.tune:disabled { background: none; opacity: 0.6 }

.tune[aria-pressed="true"] {
  color: var(--bell);
  background: color-mix(in srgb, var(--bell) 14%, transparent);
}

.title { display: flex; gap: 0.25rem; align-items: center }
.shape, .silent { height: 1.5rem }
.silent { align-content: center; font-style: italic; text-align: center }

.large { grid-auto-rows: 1fr; gap: 0.4rem }
.large .tune { padding: 0.35rem 0.6rem 0.5rem }
.large .title { gap: 0.4rem; font-size: 0.95rem }
.large .tune:not([aria-pressed="true"]) .title { color: var(--ink) }
.large .shape { --bead-scale: 0.26; height: 2.1rem }
.large small { margin-left: auto; color: var(--faint-ink); font-size: 0.75rem }
