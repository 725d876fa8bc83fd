section { outline: none }
ul { margin: 0; padding: 0; list-style: none }
ul:empty { display: none }
li { display: grid; grid-template-columns: auto auto minmax(0, 1fr) auto; align-items: center; gap: 0.1rem 0.6rem; margin: 0; padding: 0.2rem 0; border-bottom: 1px solid var(--rule) }
.link { color: inherit; text-decoration: underline }
.outcome { color: var(--ink) }
