.machine {
  display: grid;
  grid-template-columns: minmax(0, 1fr);
  gap: 3px;
  box-sizing: border-box;
  width: 100%;
  padding: 0.35rem 0.55rem 0.5rem;
  border: 1px solid #34405a;
  border-radius: 0.375rem;
  background: linear-gradient(#222c42, #1b2336);
  color: #e6ebf5;
  text-align: start;
  transition: background 0.3s, border-color 0.3s;
  --lamp: #4ade80;
}
button.machine:hover, .machine[aria-expanded="true"] { border-color: #8ea3cf }
.spare { border-style: dashed; background: none; --lamp: #66748f }
.taken-over { border-color: #7cc4ff; animation: arrive 0.7s ease-out }
.down { border-color: #4a2731; background: #1c1219; color: #b9949c; --lamp: #f2555f }

@keyframes arrive { from { box-shadow: 0 0 1.25rem #7cc4ff } }
@media (prefers-reduced-motion: reduce) { .taken-over { animation: none } }

.plate { display: flex; flex-wrap: wrap; gap: 0 0.4rem; align-items: center; font-size: 0.75rem; line-height: 1.5; container-type: inline-size }
@container (max-width: 13.5rem) { .moved span { display: none } }
.lamp { width: 6px; height: 6px; border-radius: 50%; background: var(--lamp); box-shadow: 0 0 6px var(--lamp) }
@media (forced-colors: active) { .lamp { forced-color-adjust: none; box-shadow: 0 0 0 1px CanvasText } }
.alike { padding: 0 0.35rem; border-radius: 0.25rem; background: #39466a; color: #fff; font-weight: 600 }
.moved { display: flex; gap: 0.15rem; align-items: center; color: #9ad2ff }
.note { margin-left: auto; opacity: 0.75 }
.note.stranded { color: var(--stranded); opacity: 1 }

.batch { display: flex }
.batch i { flex: 1; margin-right: 1px; border-radius: 2px; background: var(--color) }
.batch.extra i { background: color-mix(in srgb, var(--color) 22%, transparent); box-shadow: inset 0 0 0 1.5px var(--color) }

.details { display: grid; gap: 0.5rem; font-size: 0.8125rem }
.details h3 { font-size: 0.9375rem }
.details ul { display: grid; grid-template-columns: minmax(0, 1fr) auto auto; gap: 0.15rem 0.75rem; margin: 0; padding: 0 }
.details li { display: grid; grid-column: 1 / -1; grid-template-columns: subgrid; margin: 0; overflow-wrap: anywhere }
.details li:last-child { padding-top: 0.2rem; border-top: 1px solid var(--border); font-weight: 600 }
.details li span + span { font-variant-numeric: tabular-nums; text-align: end }
.details p { margin: 0; color: var(--stranded) }
