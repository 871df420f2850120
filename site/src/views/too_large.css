.too-large {
  display: grid;
  gap: 0.6rem;
  justify-items: start;
  padding: 1.25rem 1.5rem;
  border-radius: 0.75rem;
  background: var(--destructive-soft);
}
h2 { color: var(--destructive); font-size: 1.375rem }
h2, p { margin: 0 }
ul { margin: 0; padding-left: 1.25rem; overflow-wrap: anywhere }
