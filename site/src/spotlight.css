.spotlight { grid-template-rows: auto auto 1fr; gap: 0.5rem }
.choice { display: contents }
.link { display: flex; gap: 0.3rem; align-items: center; justify-self: start; font-size: 0.875rem }

/* There's room for two lines, so that the buttons stay still as the words change. */
.bell-line { min-height: 2lh }
