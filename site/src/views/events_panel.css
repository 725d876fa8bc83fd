.storm { color: var(--storm) }
.wall { color: var(--stone) }
.fields { grid-column: 1 / -1; display: grid; grid-auto-flow: column; grid-auto-columns: minmax(0, 1fr); align-items: center; gap: 0.3rem; color: var(--ink) }
.fields select { padding-inline: 0.5rem 1.7rem }
.storm .fields, .wall .fields { margin-bottom: 0.3rem }
