.sheet {
  position: relative;
  display: grid;
  user-select: none;
  background: var(--paper);
  box-shadow: 0 1px 2px #26211c30, 0 8px 24px #26211c20;
}

canvas { position: relative; grid-area: 1 / 1; width: 100%; height: auto; transition: opacity 0.2s }
.faded { opacity: 0.4 }
.sawing { cursor: crosshair; touch-action: none }
