.atlas { display: grid; gap: 0.75rem; margin-top: 1rem }

/* Each alignment gets one column, so a group is as wide as it has members. */
.groups {
  --columns: 4;
  display: grid;
  grid-template-columns: repeat(var(--columns), minmax(0, 1fr));
  grid-auto-flow: dense;
  gap: 1rem;
}

.group { gap: 0.5rem; align-content: start }
.double { grid-column: span 2 }
.crowd { grid-column: 1 / -1 }

.members { display: grid; grid-template-columns: repeat(auto-fit, minmax(13.5rem, 1fr)); gap: 1.25rem }

.caption {
  padding-bottom: 0.4rem;
  border-bottom: 1px solid var(--edge);
  color: var(--faint-ink);
  font-size: 0.8rem;
}

article { --picture-inset: 0.4rem; display: grid; grid-template-columns: minmax(0, 1fr); gap: 0.4rem }
article header { display: flex; gap: 0.5rem; align-items: center }
h3 { flex: 1; font-size: 1rem }
.listen { border-radius: 50% }

[aria-current="true"] .listen { color: var(--night); background: var(--drifting) }
[aria-current="true"] .picture { box-shadow: 0 0 0 1.5px var(--drifting), 0 0 1.2rem -0.3rem var(--drifting) }

.picture { --note-scale: 0.48; height: 6rem; padding: 0.4rem var(--picture-inset); border-radius: 6px; background: var(--well) }

.skipped h3 { color: var(--faint-ink); text-decoration: line-through }
.skipped .picture { background: none; outline: 1px dashed var(--steel); outline-offset: -1px }
.skipped:not([aria-current="true"]) .picture { filter: grayscale(1); opacity: 0.6 }

@media (max-width: 72rem) {
  .groups { --columns: 2 }
}

@media (max-width: 36rem) {
  .groups { --columns: 1 }
  .double { grid-column: auto }
}
