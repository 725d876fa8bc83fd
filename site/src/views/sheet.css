.sheet {
  position: relative;
  display: grid;
  user-select: none;
  touch-action: pan-y pinch-zoom;
  background: var(--paper);
  box-shadow: 0 1px 2px #26211c30, 0 8px 24px #26211c20;
}

canvas { position: relative; grid-area: 1 / 1; width: 100%; height: auto; transition: opacity 0.2s }
.faded { opacity: 0.4 }
.sawing { cursor: crosshair; touch-action: pinch-zoom }
.movable { cursor: move }

.crosshair {
  position: absolute;
  top: 0;
  display: grid;
  translate: -50% -50%;
  font-size: 1.75rem;
  color: var(--red-ink);
  filter: drop-shadow(0 0 1px var(--paper)) drop-shadow(0 0 1px var(--paper));
  pointer-events: none;
}

.note {
  position: absolute;
  inset: 0 0 auto;
  width: fit-content;
  margin: 0.6rem auto;
  padding: 0.15rem 0.7rem;
  background: #f7f1e1e8;
  color: var(--red-ink);
  text-align: center;
  pointer-events: none;
}

/* It lies on the grass, between the tree and the caption. */
.note.scale { top: 84.2%; margin-top: 0; padding-block: 0; font-size: 0.9rem; line-height: 1.2 }

.caption { display: none }

@media (max-width: 56rem), (max-height: 32rem) {
  /* This crops off the sheet's own caption. */
  canvas { aspect-ratio: 1200 / 770; object-fit: cover; object-position: top }
  .note.scale { top: 96.5%; font-size: 0.8rem }
  .caption { display: block; margin-top: -0.75rem; padding: 0.3rem 0.6rem 0.5rem; background: var(--paper); font-style: italic; text-align: center; overflow-wrap: anywhere }
  .caption h2 { font-size: 1.1rem; font-weight: 400; line-height: 1.4 }
  .caption p { font-size: 0.875rem; line-height: 1.25 }
}

/* It keeps room for the story to lengthen, so that the controls below stay still as the years go by. */
@media (max-width: 32rem) {
  .caption p { min-height: 4lh }
  .caption.long p { min-height: 6lh }
}

/* On a phone, the picture stays in view above the controls that change it. */
@media (max-width: 56rem) and (max-aspect-ratio: 2 / 3) {
  .sheet { position: sticky; top: 0; z-index: 1 }
  .note { margin-top: 0.2rem; font-size: 0.8rem; line-height: 1.2 }
}
