@import "stet/look";

@palette { color: #4d6135; gray: warm; buttons: ink }

:root {
  --ink: #26211c;
  --paper: #f7f1e1;
  --desk: #e9e1cd;
  --rule: #c9bea3;
  --faint-ink: #625846;
  --leaf: #76843f;
  --rust: #b0692c;
  --red-ink: #b5402a;
  --font-sans: "Iowan Old Style", "Palatino Linotype", Palatino, Georgia, serif;
  --font-heading: var(--font-sans);
  --font-size: 16px;
  --radius: 4px;
}

body {
  background: var(--desk);
  color: var(--ink);
  --background: var(--paper);
  --card: var(--paper);
  --popover: var(--paper);
  --muted: #ddd3ba;
  --accent: #ddd3ba;
  --border: var(--rule);
  --muted-foreground: var(--faint-ink);
  font-variant-numeric: lining-nums tabular-nums;
}
