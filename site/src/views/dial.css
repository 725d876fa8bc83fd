.dial { position: relative; display: grid; justify-items: center; align-content: start; line-height: 1.25 }
.knob { display: grid; place-items: center; width: 5.25rem; border-radius: 50%; cursor: grab; touch-action: none; user-select: none }
.knob:active { cursor: grabbing }
.knob > * { grid-area: 1 / 1 }
.knob span { display: grid; font-size: 1.35rem; color: var(--faint-ink) }
input:focus-visible + .knob { outline: 2px solid var(--ink) }

svg { width: 100% }
line { stroke: var(--faint-ink); stroke-width: 1.3 }
circle { fill: var(--paper); stroke: var(--ink); stroke-width: 1.6 }
path { fill: var(--red-ink) }

b { font-weight: 500 }
.reading { color: var(--faint-ink); font-size: 0.875rem; font-style: italic; white-space: nowrap }
