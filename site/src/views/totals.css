.totals {
  display: grid;
  grid-template-columns: repeat(auto-fit, minmax(min(100%, 20rem), 1fr));
  gap: 1rem 2rem;
  margin-top: 0.25rem;
  padding-top: 0.85rem;
  border-top: 1px solid var(--border);
}
.total { display: grid; gap: 0.5rem; align-content: start }
h3 { color: #b6c0d6; font-size: 0.875rem; font-weight: 400 }
strong { font-size: 1.375rem; font-weight: 700 }
.has-some { color: var(--stranded) }

ul { display: grid; grid-template-columns: repeat(auto-fit, minmax(11.25rem, 1fr)); gap: 0.1rem 1rem; margin: 0; padding: 0 }
li { display: flex; gap: 0.35rem; align-items: center; margin: 0; color: #b6c0d6; font-size: 0.75rem }
b { margin-left: auto; color: #e6ebf5; font-variant-numeric: tabular-nums; font-weight: 600 }
.use-free { outline: 1px solid var(--border) }
