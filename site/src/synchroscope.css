svg { display: block; width: 100%; user-select: none }

.metal { fill: #22303a; stroke: var(--steel); stroke-width: 1.2 }
.face { fill: #e6dfca }
.kinship { fill: none; stroke: #b5ac93 }
.needle { fill: #0d6f6b }

text { text-anchor: middle }
.plate { fill: var(--faint-ink); font-size: 11px; font-weight: 600; letter-spacing: 2px; text-transform: uppercase }

.mark { cursor: pointer }
.mark circle { fill: #e6dfca; stroke-width: 1.75; transition: fill 0.3s }
.mark text { fill: #1d272d; font-size: 12px; font-weight: 600 }
.mark:hover circle { stroke: #0d6f6b }
.lingers circle { stroke: #1d272d }
.rings circle { fill: var(--bell) }
.current circle { fill: var(--drifting) }
.skipped:not(.current) text { opacity: 0.65 }
.skipped:is(.lingers, .rings):not(.current) circle { opacity: 0.45 }
.stroke { stroke: #a3362b; stroke-width: 1.75; stroke-linecap: round }

@media (max-width: 40rem) {
  .plate { font-size: 17px; translate: 0 2px }
  .mark text { font-size: 16px; translate: 0 1.5px }
}
