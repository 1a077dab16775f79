label { margin: 0; font-size: 0.875rem }

/* The row is as tall without its list, so that ticking Linger moves nothing. */
.stay { display: flex; gap: 0.5rem; align-items: center; justify-content: space-between; min-height: 2rem }
select { width: auto; min-width: 0; min-height: 2rem; height: 2rem; padding-block: 0; font-size: 0.875rem }
