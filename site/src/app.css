main {
  display: grid;
  /* The sheet is as large as it can be with the timeline still in the window. */
  grid-template-columns: minmax(0, max(34rem, (100dvh - 9rem) * 1200 / 880)) 22.5rem;
  grid-template-rows: auto 1fr;
  grid-template-areas: "easel title" "easel bench";
  justify-content: center;
  gap: 0.75rem 2rem;
  min-height: 100dvh;
  padding: 1.25rem 1.5rem;
}

header { grid-area: title }
h1 { font-size: 1.9rem; font-weight: 500; line-height: 1.15 }
header p { color: var(--faint-ink); font-style: italic }
.easel { grid-area: easel; display: grid; gap: 0.75rem; align-content: start }

@media (max-width: 56rem) {
  main {
    grid-template-columns: minmax(0, 1fr);
    grid-template-rows: none;
    grid-template-areas: "title" "sheet" "caption" "timeline" "bench";
    align-content: start;
    padding: 0.75rem;
  }

  .easel { display: contents }
}
