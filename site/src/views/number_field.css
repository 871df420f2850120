.input { min-width: 0; gap: 0; padding-inline: 0 }
.input span { margin-inline: 0 0.4rem; padding-inline: 0 }
input { width: 100%; min-width: 0; padding-inline: 0.4rem 0.2rem; font-variant-numeric: tabular-nums }
.advice { grid-column: 1 / -1; order: 1; color: var(--destructive) }
