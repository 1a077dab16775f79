.length { display: flex; align-items: center }
.length span { min-width: 4rem; text-align: center; font-variant-numeric: tabular-nums }

.legend { display: flex; flex-wrap: wrap; gap: 0.2rem 1.1rem; font-size: 0.8rem }
.legend span { display: flex; gap: 0.4rem; align-items: center }
.legend span::before { content: ""; box-sizing: border-box; width: 0.8rem; height: 0.8rem; border-radius: 50% }
.legend .dot::before { background: var(--steady); scale: 0.8 }
.legend .ring::before { border: 2px solid var(--drifting) }
.legend .trace::before { height: 0; border-top: 2px solid var(--bell); border-radius: 0 }
.legend .dashes::before { height: 0; border-top: 1px dashed var(--faint-ink); border-radius: 0 }
