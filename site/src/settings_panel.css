.panel.settings { grid-template-columns: 1fr 1fr 2fr 2fr; gap: 0.75rem 1.5rem }

label { margin: 0 }
select, input { width: 100% }

@media (max-width: 60rem) {
  .panel.settings { grid-template-columns: 1fr 1fr }
}

@media (max-width: 36rem) {
  label:has(input) { grid-column: span 2 }
}
