.panel.settings { grid-template-columns: 1fr 1fr 1.2fr 2fr 2fr; gap: 0.75rem 1.5rem }

label { margin: 0 }
select, label :global(input) { width: 100% }

@media (max-width: 60rem) {
  .panel.settings { grid-template-columns: repeat(6, minmax(0, 1fr)) }
  label { grid-column: span 2 }
  label.slider { grid-column: span 3 }
}

@media (max-width: 36rem) {
  label { grid-column: span 3 }
  label.slider, .ending { grid-column: span 6 }
}
