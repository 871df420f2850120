section { container-type: inline-size }
ol { margin: 0.5rem 0 0; padding: 0 }

.step {
  display: grid;
  grid-template-columns: minmax(0, 4fr) minmax(0, 3fr) 3rem minmax(4.5rem, auto) auto;
  gap: 0.4rem 0.9rem;
  align-items: center;
  margin: 0;
  padding: 0.6rem 0;
  border-bottom: 1px solid var(--border);
}
h3 { font-size: 0.9375rem }
p { margin: 0; color: var(--muted-foreground); font-size: 0.8125rem; overflow-wrap: anywhere }
.tightness { margin-top: 0.6rem }

.stair { display: flex; height: 1.4rem }
.stair span { display: flex; flex: none }
.stair i { flex: 1; margin-right: 2px; border-radius: 3px; background: var(--accent) }
.stair .new i { background: var(--primary) }
@media (forced-colors: active) {
  .stair i { outline: 1px solid CanvasText; outline-offset: -1px }
  .stair .new i { background: CanvasText }
}

.added { color: var(--primary-text); font-weight: 600; text-align: end }
.count { display: grid; font-variant-numeric: tabular-nums; line-height: 1.2; text-align: end }
.count strong { font-size: 1.25rem }
.count small { color: var(--muted-foreground) }

@container (max-width: 38rem) {
  .step { grid-template-columns: minmax(0, 1fr) 2.25rem minmax(3.5rem, auto) auto; column-gap: 0.4rem }
  .reason { grid-column: 1 / -1 }
}
