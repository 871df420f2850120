.input { min-width: 0 }
input { width: 100%; min-width: 0; font-variant-numeric: tabular-nums }
.advice { grid-column: 1 / -1; order: 1; color: var(--destructive) }
