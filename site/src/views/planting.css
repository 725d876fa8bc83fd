.dials { display: grid; grid-template-columns: repeat(3, minmax(0, 1fr)) }
.slider { display: grid; grid-template-columns: 6rem 1fr 3.6rem; gap: 0.5rem; align-items: center; font-size: 1rem; font-weight: 400 }
.slider > * { grid-column: auto }
.slider input { min-width: 0; accent-color: var(--primary-text) }
.reading { color: var(--faint-ink); font-style: italic; text-align: right; white-space: nowrap }
.unused { opacity: 0.5 }
.years { display: grid; grid-template-columns: 1fr 1fr; gap: 0.5rem }
.years label { display: flex; align-items: center; gap: 0.4rem; font-size: 1rem; font-weight: 400 }
.years :global(select) { flex: 1; min-width: 0; padding-inline: 0.5rem 1.7rem }

/* Five names only fit in a row if each has the width that it needs. */
.examples { display: flex; flex-wrap: wrap }
.examples button { flex: auto; font-size: 0.95rem }
