.service {
  display: grid;
  grid-template-columns: minmax(0, 2.1fr) repeat(3, minmax(0, 1fr)) 2.25rem 1.75rem;
  gap: 0.3rem;
  align-items: center;
}
.service > input { justify-self: center }
.heading { color: var(--muted-foreground); font-size: 0.75rem }
.name { min-width: 0 }
.name .swatch { margin-left: 0.35rem }
.name input { width: 100%; min-width: 0 }
.row { margin-top: 0.25rem }
