.sizes { display: grid; grid-template-columns: minmax(0, 1fr); gap: 0.5rem; container-type: inline-size }
h2 { margin: 0 }
p { margin: 0; font-size: 0.8125rem }
.sizes :global(tbody tr > :first-child) { overflow: visible }
.badge { margin-left: 0.25rem }
.sizes :global(tbody :is(td, th)) { height: 2.25rem; padding-block: 0.25rem }

.cost { display: inline-flex; gap: 0.6rem; align-items: center; vertical-align: middle }
.cost b { min-width: 4rem; font-weight: 600 }
.track { width: 7rem; height: 0.6rem }
.track i { display: block; height: 100%; border-radius: 2px; background: var(--primary) }
.misfit { display: inline-block; max-width: 14rem; color: var(--muted-foreground); white-space: normal; overflow-wrap: anywhere }

@media (forced-colors: active) {
  .track i { background: CanvasText }
  .sizes .row-link[aria-current="true"] { background: Highlight; color: HighlightText }
}

/* On a wide screen it keeps to one line, in all the room that the other columns can give up. Only
   a very long name is cut short, and picking the size gives it whole. */
@container (width > 42rem) {
  .sizes :global(td:nth-child(3)) { max-width: none }
  .misfit { display: grid; max-width: none; grid-template-columns: minmax(0, max-content); justify-content: end }
  .misfit span { overflow: hidden; white-space: nowrap; text-overflow: ellipsis }
}
@container (49.5rem < width < 64rem) {
  .sizes :global(tr > :not(:first-child)) { padding-inline-start: 0 }
  .sizes :global(thead :nth-child(n + 6) button) { width: min-content; height: auto; white-space: normal; text-align: end }
}

/* As room runs out, the columns that matter least go first, so that no figure is cut off. */
@container (max-width: 56rem) { .track { width: 3rem } }
@container (max-width: 49.5rem) { .sizes :global(tr > :nth-child(n + 6)) { display: none } }
@container (max-width: 35rem) { .sizes :global(tr > :nth-child(n + 4)), .track, .badge { display: none } }
