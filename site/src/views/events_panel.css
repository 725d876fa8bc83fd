section { outline: none }
ul { margin: 0; padding: 0; list-style: none }
ul:empty { display: none }
li { display: grid; grid-template-columns: auto auto minmax(0, 1fr) auto; align-items: center; gap: 0.1rem 0.6rem; margin: 0; padding: 0.2rem 0 0.5rem; border-bottom: 1px solid var(--rule); color: var(--stone) }
li.storm { color: var(--storm) }
.link { color: inherit; text-decoration: underline }
.outcome, .fields { color: var(--ink) }
.fields { grid-column: 1 / -1; display: grid; grid-auto-flow: column; grid-auto-columns: minmax(0, 1fr); align-items: center; gap: 0.3rem }
.fields select { padding-inline: 0.5rem 1.7rem }
