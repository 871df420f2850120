.verdict { display: flex; flex-wrap: wrap; gap: 0.5rem 1.5rem; align-items: center; justify-content: space-between }
h2 { font-size: 1.5rem; font-weight: 600; line-height: 1 }
h2 strong { font-size: 3.25rem; font-weight: 750; letter-spacing: -0.03em }
.size { margin: 0.25rem 0 0; color: var(--muted-foreground) }
.resilience { display: flex; gap: 0.4rem; align-items: center; width: 100%; margin: 0; font-weight: 600 }
.resilience :global(svg) { flex: none }
.too-much { width: 100%; margin: 0; padding-left: 1.5rem; overflow-wrap: anywhere }
.too-much li { margin: 0 }

dl { display: flex; flex-wrap: wrap; gap: 0.75rem 1.25rem; margin: 0 }
dl div { padding-left: 0.85rem; border-left: 2px solid var(--border) }
dt { color: var(--muted-foreground); font-size: 0.8125rem }
dd { margin: 0; font-size: 1.25rem; font-weight: 650; font-variant-numeric: tabular-nums }
dd button { font: inherit }
dd small { color: var(--muted-foreground); font-size: 0.8125rem; font-weight: 400 }

.peek { position: sticky; bottom: 0.75rem; z-index: 1; box-shadow: 0 4px 16px #0004 }
@media (width > 60rem) { .peek { display: none } }
