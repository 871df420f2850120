ul { display: grid; grid-template-columns: repeat(auto-fit, minmax(min(100%, 20rem), 1fr)); gap: 0.6rem 2rem; margin: 0.6rem 0 0; padding: 0 }
li { display: block; margin: 0; color: var(--muted-foreground); font-size: 0.8125rem }
b { color: var(--foreground) }
