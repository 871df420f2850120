.service {
  display: grid;
  grid-template-columns: minmax(0, 1.8fr) repeat(3, minmax(0, 1fr)) 2.25rem 1.75rem;
  gap: 0.3rem;
  align-items: center;
}
.service > input { justify-self: center }
.heading { color: var(--muted-foreground); font-size: 0.75rem }
.name { min-width: 0 }
.name .swatch { margin-left: 0.35rem }
.name input { width: 100%; min-width: 0 }
.row { margin-top: 0.25rem }

/* On a phone the name has a line of its own, so that the numbers can be read. */
@media (max-width: 28rem) {
  .service { grid-template-columns: repeat(3, minmax(0, 1fr)) 2.25rem 1.75rem }
  .name { grid-column: 1 / -1; margin-top: 0.4rem }
  .heading > :first-child { display: none }
}
