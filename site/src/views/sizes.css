.sizes { display: grid; grid-template-columns: minmax(0, 1fr); gap: 0.5rem }
p { margin: 0; font-size: 0.8125rem }
.badge { margin-left: 0.25rem }
.sizes :global(tbody :is(td, th)) { height: 2.25rem; padding-block: 0.25rem }

.cost { display: inline-flex; gap: 0.6rem; align-items: center; vertical-align: middle }
.cost b { min-width: 4rem; font-weight: 600 }
.track { width: 7rem; height: 0.6rem }
.track i { display: block; height: 100%; border-radius: 2px; background: var(--primary) }
.misfit { display: inline-block; max-width: 13rem; color: var(--muted-foreground); white-space: normal }

@media (max-width: 78rem) { .track { width: 3rem } }
