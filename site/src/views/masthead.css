.masthead {
  display: flex;
  flex-wrap: wrap;
  gap: 0.5rem 0.75rem;
  align-items: center;
  padding: 0.7rem 1.25rem;
  border-bottom: 1px solid var(--border);
}
.masthead > :global(svg) { width: 1.75rem; height: 1.75rem; color: var(--primary-text) }
.masthead hgroup { flex: 1 1 16rem }
.masthead h1 { font-size: 1.125rem; line-height: 1.2 }
.masthead .row { --gap: 0.35rem }
.masthead p { margin: 0; color: var(--muted-foreground); font-size: 0.8125rem }

.shared { padding: 0.5rem 1.25rem; border-bottom: 1px solid var(--border); background: var(--selected) }
.shared p { margin: 0 auto 0 0 }
