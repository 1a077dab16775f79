.bench { display: grid; grid-template-columns: minmax(0, 1fr) 22rem; gap: 1rem }

@media (max-width: 60rem) {
  .bench { grid-template-columns: minmax(0, 1fr) }
}
