@import "stet/look";

@palette { color: #f4b04f; gray: cool }

/* The page is a machine hall at night, whatever the device prefers. */
:root {
  --steady: #f4b04f;
  --drifting: #55d3cb;
  --bell: #ff9ec4;

  --night: #0d1317;
  --panel: #151e24;
  --well: #0a0f12;
  --edge: #2a3841;
  --steel: #4a5d69;
  --ink: #e9e6dc;
  --faint-ink: #9babb4;

  --radius: 8px;
  --font-heading: "Iowan Old Style", "Palatino Linotype", Palatino, Georgia, serif;

  /* This keeps whatever is scrolled to clear of the bar that sticks to the top. */
  scroll-padding-top: 8rem;
}

body {
  color: var(--ink);
  background: radial-gradient(60rem 22rem at 50% 14rem, #1b2a32, transparent) no-repeat var(--night);
}

main {
  display: grid;
  grid-template-columns: minmax(0, 1fr);
  gap: 1rem;
  max-width: 78rem;
  margin: 0 auto;
  padding: 1rem clamp(0.75rem, 2.5vw, 2rem) 3rem;
  color: inherit;
  background: none;
}

h1, h2, h3, p { margin: 0 }
h1, h2 { font-family: var(--font-heading); font-weight: 400; letter-spacing: 0 }
h1 { font-size: 1.9rem }
h2 { font-size: 1.35rem }

.panel {
  display: grid;
  grid-template-columns: minmax(0, 1fr);
  gap: 0.75rem;
  padding: clamp(0.6rem, 2vw, 1rem);
  border: 1px solid var(--edge);
  border-radius: 12px;
  background: var(--panel);
}

/* A heading at one end of a line, and its controls at the other. */
.spread {
  display: flex;
  flex-wrap: wrap;
  gap: 0.5rem 1rem;
  align-items: center;
  justify-content: space-between;
}

.hint { color: var(--faint-ink); font-size: 0.875rem }
