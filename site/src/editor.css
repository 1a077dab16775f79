.length { display: flex; align-items: center }
.length span { min-width: 4rem; text-align: center; font-variant-numeric: tabular-nums }
