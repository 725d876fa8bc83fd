.bench { grid-area: bench; display: grid; grid-template-columns: minmax(0, 1fr); gap: 0.9rem; align-content: start }
.bar { display: flex; align-items: center; border-bottom: 1px solid var(--rule) }
.panel { display: grid; grid-template-columns: minmax(0, 1fr); gap: 1.1rem; margin: 0; padding: 0 }
.jobs { flex: 1; margin: 0; border: 0; box-shadow: none }
.jobs :global([role="tab"]) { font-size: 1.1rem }
