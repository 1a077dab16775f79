.tunes { display: grid; gap: 3px }

.tune {
  display: grid;
  grid-template-columns: 4.3rem minmax(0, 1fr);
  gap: 0;
  align-items: center;
  min-height: 2.25rem;
  padding: 0.2rem 0.4rem;
  border: 1px solid transparent;
  border-radius: 6px;
  color: var(--faint-ink);
  background: rgb(255 255 255 / 4%);
  font-size: 0.8rem;
  text-align: left;
  transition: color 0.2s, background-color 0.2s;
}

.tune:enabled:hover { border-color: currentColor }
.tune:disabled { background: none; opacity: 0.6 }

.tune[aria-pressed="true"] {
  color: var(--bell);
  background: color-mix(in srgb, var(--bell) 14%, transparent);
}

.title { display: flex; gap: 0.25rem; align-items: center }
.shape { height: 1.6rem }
.silent { font-style: italic; text-align: center }
