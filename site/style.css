@import "stet/look";

@palette { color: #2563c9; gray: cool }

:root { --font-size: 14px }

.masthead {
  display: flex;
  flex-wrap: wrap;
  gap: 0.5rem 0.75rem;
  align-items: center;
  padding: 0.7rem 1.25rem;
  border-bottom: 1px solid var(--border);
}
.masthead > svg { width: 1.75rem; height: 1.75rem; color: var(--primary-text) }
.masthead hgroup { flex: 1 1 16rem }
.masthead h1 { font-size: 1.125rem; line-height: 1.2 }
.masthead p { margin: 0; color: var(--muted-foreground); font-size: 0.8125rem }

.results { display: grid; grid-template-columns: minmax(0, 1fr); gap: 1.5rem; align-content: start; padding: 1.25rem 1.5rem 3rem }
