.service {
  display: grid;
  grid-template-columns: minmax(0, 1.8fr) repeat(3, minmax(0, 1fr)) 2.25rem 1.75rem;
  gap: 0.3rem;
  align-items: center;
}
.service:not(.heading) { padding-bottom: 0.5rem; border-bottom: 1px solid var(--border) }
.service > input { justify-self: center }
.heading { color: var(--muted-foreground); font-size: 0.75rem }
.name { min-width: 0 }
.name .swatch { margin-left: 0.35rem }
.name input { width: 100%; min-width: 0 }

/* The second line of a service. A field's advice for the first line goes above it. */
.uptime {
  display: grid;
  grid-column: 1 / -1;
  grid-template-columns: auto 3.5rem minmax(0, 1fr);
  gap: 0.3rem 0.5rem;
  align-items: center;
  order: 2;
  font-size: 0.8125rem;
}
.uptime > span:first-child, .uptime label { color: var(--muted-foreground) }
.uptime label { margin: 0 0 0 0.5rem; font-size: inherit; font-weight: 400 }
.row { margin-top: 0.25rem }

/* On a phone the name has a line of its own, so that the numbers can be read. */
@media (max-width: 28rem) {
  .service { grid-template-columns: repeat(3, minmax(0, 1fr)) 2.25rem 1.75rem }
  .name { grid-column: 1 / -1 }
  .heading > :first-child { display: none }
}
