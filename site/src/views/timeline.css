.timeline { display: grid; grid-template-columns: 7.5rem minmax(0, 1fr); gap: 0.25rem 1rem; align-items: center }
h2 { font-size: 1.25rem; font-weight: 500; text-align: center }

.grown { --tone: var(--leaf) }
.shed { --tone: var(--rust) }
.broken, .storm { --tone: var(--storm) }
.wall { --tone: var(--stone) }
.sawn { --tone: var(--red-ink) }
rect { fill: var(--tone) }

.tally { display: flex; flex-wrap: wrap; gap: 0 1rem; margin: 0; padding: 0; list-style: none; color: var(--faint-ink) }
.tally li { margin: 0 }
.tally li::before { content: ""; display: inline-block; width: 0.6em; height: 0.6em; margin-right: 0.35em; background: var(--tone) }

/* The slider lies over the chart, and its thumb frames one year's column. */
.track { position: relative; height: 3.5rem; container-type: inline-size }
svg, input { position: absolute; inset: 0; width: 100%; height: 100%; margin: 0 }
svg { background: #f7f1e180; border-radius: var(--radius) }
input { appearance: none; background: none; overflow: visible; cursor: ew-resize }
input::-webkit-slider-runnable-track { height: 100%; background: none }
input::-moz-range-track { background: none }

input::-webkit-slider-thumb {
  appearance: none;
  width: 1.25cqw;
  height: 3.5rem;
  margin: 0;
  border: 2px solid var(--ink);
  border-radius: 2px;
  background: none;
}

input::-moz-range-thumb {
  width: 1.25cqw;
  height: 3.5rem;
  border: 2px solid var(--ink);
  border-radius: 2px;
  background: none;
}

/* A storm's badge is at the top and the wall's at the bottom, since they can share a year. */
.marker { position: absolute; inset-block: 0; display: flex; justify-content: center; align-items: start; width: 0; pointer-events: none }
.marker::before { content: ""; position: absolute; inset-block: 0; left: -1px; border-left: 2px dashed var(--tone) }
.marker.wall { align-items: end }
.marker span { position: relative; display: grid; flex: none; padding: 1px 2px; border-radius: var(--radius); background: var(--tone); color: var(--paper); font-size: clamp(0.65rem, 2.2cqw, 0.85rem) }

@media (max-width: 32rem) {
  .timeline { grid-template-columns: 6.5rem minmax(0, 1fr); column-gap: 0.6rem }
  .tally { min-height: 2.5rem; align-content: center; font-size: 0.85rem; line-height: 1.2rem }
}
