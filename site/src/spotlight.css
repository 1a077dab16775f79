.spotlight { grid-template-rows: auto 1fr auto }

/* There's room for two lines, so that the buttons stay still as the words change. */
.bell-line { min-height: 2lh }
