@import "stet/look";

@palette { color: #4d6135; gray: warm; buttons: ink }

:root {
  --ink: #26211c;
  --paper: #f7f1e1;
  --desk: #e9e1cd;
  --rule: #c9bea3;
  --faint-ink: #625846;
  --leaf: #76843f;
  --rust: #b0692c;
  --red-ink: #b5402a;
  --storm: #35567f;
  --stone: #5f5a4e;
  --font-sans: "Iowan Old Style", "Palatino Linotype", Palatino, Georgia, serif;
  --font-heading: var(--font-sans);
  --font-size: 16px;
  --radius: 4px;
}

html { background: var(--desk) }
body { background: none }
h1, h2, p { margin: 0 }

/* Ink needs pale paper, so the page stays light on a dark device. */
main.light {
  --background: var(--desk);
  --foreground: var(--ink);
  --card: var(--paper);
  --popover: var(--paper);
  --secondary: var(--paper);
  --muted: #ddd3ba;
  --accent: #ddd3ba;
  --border: var(--rule);
  --muted-foreground: var(--faint-ink);
  font-variant-numeric: lining-nums tabular-nums;
}

/* A few controls under one heading. */
.group { display: grid; grid-template-columns: minmax(0, 1fr); gap: 0.45rem }
.group > header { display: flex; align-items: center; justify-content: space-between; gap: 1rem }
.group h2 { font-size: 1.05rem; font-weight: 600 }

/* A row of buttons, of which one may be pressed. */
.choices { display: grid; grid-auto-flow: column; grid-auto-columns: 1fr; gap: 0.3rem }
.choices button { display: grid; gap: 0; height: auto; min-height: 2rem; padding: 0.3rem 0.2rem; font-size: 1rem; font-weight: 400; line-height: 1.2 }
.choices button { background: var(--paper); border: 1px solid var(--rule) }
.choices button:hover { border-color: var(--ink) }
header > .choices { width: 14rem }
.choices small { color: inherit; font-size: 0.8rem; font-style: italic; opacity: 0.8 }
.choices [aria-pressed="true"] { background: var(--ink); border-color: var(--ink); color: var(--paper) }

.hint { color: var(--faint-ink); font-size: 0.95rem; font-style: italic; line-height: 1.35 }
button.large { height: 2.75rem; font-size: 1rem }
