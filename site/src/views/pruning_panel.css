section { outline: none }
ul { margin: 0; padding: 0; list-style: none }
ul:empty { display: none }
li { display: flex; align-items: center; gap: 0.6rem; margin: 0; padding: 0.2rem 0; border-bottom: 1px solid var(--rule); color: var(--red-ink) }
.link { color: inherit; text-decoration: underline }
.outcome { flex: 1; color: var(--ink) }
