@import "stet/look";

@palette { color: #2563c9; gray: cool }

:root { --font-size: 14px }

.results { display: grid; max-width: 90rem; grid-template-columns: minmax(0, 1fr); gap: 1.5rem; align-content: start; padding: 1.25rem 1.5rem 3rem }

main { display: grid; grid-template-columns: 27rem minmax(0, 1fr) }
h2 { font-size: 1.0625rem }

.inputs {
  position: sticky;
  top: 0;
  display: grid;
  grid-template-columns: minmax(0, 1fr);
  gap: 1.25rem;
  align-content: start;
  box-sizing: border-box;
  height: 100dvh;
  padding: 1.1rem 1.25rem 2rem;
  overflow-y: auto;
  border-right: 1px solid var(--border);
  background: var(--sidebar);
}
.inputs section { display: grid; grid-template-columns: minmax(0, 1fr); gap: 0.4rem; outline: none }
.inputs h2 { font-size: 0.9375rem }

.setting { display: grid; grid-template-columns: 4.5rem repeat(3, minmax(0, 1fr)); gap: 0.3rem; align-items: center }
.setting.pair { grid-template-columns: 4.5rem repeat(2, minmax(0, 1fr)) }
.setting .segmented { display: flex; grid-column: 2 / -1 }
.setting .segmented button { flex: 1; min-width: 0; padding-inline: 0 }
.setting .beside { grid-column: span 2; padding-left: 0.25rem; line-height: 1.25 }
.indented { margin-left: 4.8rem }

@media (max-width: 60rem) {
  /* This keeps a field that gets the focus clear of the floating count. */
  html { scroll-padding-bottom: 5rem }
  main { grid-template-columns: minmax(0, 1fr) }
  .inputs { position: static; height: auto; padding: 1rem; overflow: visible; border-right: 0 }
  .results { padding: 1.25rem 1rem 3rem }
}

@media (max-width: 28rem) {
  .setting { grid-template-columns: repeat(3, minmax(0, 1fr)) }
  .setting.pair { grid-template-columns: repeat(2, minmax(0, 1fr)) }
  .setting > :first-child, .setting .segmented { grid-column: 1 / -1 }
  .indented { margin-left: 0 }
}

/* Amber is kept for stranded capacity, and red for a zone that's down. */
.service-0 { --color: #5aa9ff }
.service-1 { --color: #3ed0a2 }
.service-2 { --color: #b18cff }
.service-3 { --color: #ff8fc0 }
.service-4 { --color: #62dcf0 }
.service-5 { --color: #a5d95c }
.service-6 { --color: #7f86f5 }
.service-7 { --color: #e07be8 }
.service-8 { --color: #d9bfa5 }
.service-9 { --color: #2fa7b3 }
.service-10 { --color: #c4d3f7 }
.service-11 { --color: #5cab5f }

.swatch { display: inline-block; flex: none; width: 0.75rem; height: 0.75rem; border-radius: 3px; background: var(--color) }

:root { --stranded: #ffbf47 }

.gauge { display: flex; gap: 0.35rem; align-items: center }
.caption { width: 1.6rem; color: #8e9bb7; font-size: 0.625rem; font-weight: 600; line-height: 1 }
.bar { display: flex; flex: 1; height: 0.95rem; overflow: hidden; border-radius: 3px; background: #0a0f1b }
.part { flex: none; transition: width 0.25s }
.part:not(.batch) { box-shadow: inset -1px 0 #0a0f1b }
@media (prefers-reduced-motion: reduce) { .part { transition: none } }

.use-overhead { background: #56627d }
.use-own { background: #d5def2 }
.use-extra { background: #d5def233; outline: 1.5px solid #d5def2; outline-offset: -1.5px }
.use-stranded { background: repeating-linear-gradient(-45deg, var(--stranded) 0 2px, #ffbf4726 2px 6px) }
.use-offcut { background: repeating-linear-gradient(45deg, #66748f 0 1px, transparent 1px 3px) }
.use-free { background: #0a0f1b }
.use-spare { background: #24406e }
.use-down { background: #7a2833 }

/* Forced colors take backgrounds away, and these are nothing else, so they keep their own. */
@media (forced-colors: active) {
  .bar, .swatch { forced-color-adjust: none; box-shadow: 0 0 0 1px CanvasText }

  /* A bar shows through these parts, so their swatches need its color behind them too. */
  .swatch:is(.use-stranded, .use-offcut) { background-color: #0a0f1b }
  .swatch.use-extra { background: color-mix(in srgb, #d5def2 20%, #0a0f1b) }
}
