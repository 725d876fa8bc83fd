.sheet {
  position: relative;
  background: var(--paper);
  box-shadow: 0 1px 2px #26211c30, 0 8px 24px #26211c20;
}

canvas { display: block; width: 100%; height: auto }
