@import "stet/look";

@palette { color: #0d6b5e; gray: warm }

:root {
  --radius: 10px;
  --font-heading: "Iowan Old Style", "Palatino Linotype", Charter, Georgia, serif;
  --mono: ui-monospace, "SF Mono", "Cascadia Mono", Menlo, Consolas, monospace;
  --paper: light-dark(#f6f3ec, #131514);
  --sheet: light-dark(#fff, #1c1f1e);
  --shared: light-dark(#0d7a6a, #52cdb6);
  --shared-wash: light-dark(#e4f4ef, #16302b);
  --failure: light-dark(#ad3420, #ff9b85);
  --failure-wash: light-dark(#fdf0ec, #33201c);
  --mask: light-dark(#6f4a00, #f5d27a);
  --mask-wash: light-dark(#fcebbd, #453614);
}

html, body { background: var(--paper) }

h1, h2 { font-family: var(--font-heading) }
h2 { font-size: 1.45rem; line-height: 1.2 }

.panel {
  --background: var(--sheet);
  min-width: 0;
  border: 1px solid var(--border);
  border-radius: 14px;
  background: var(--sheet);
  padding: 1rem 1.25rem;
}

.reading { width: 100%; max-width: 60rem; margin-inline: auto }

.eyebrow {
  margin: 0;
  color: var(--muted-foreground);
  font: 600 0.72rem/1.4 var(--font-sans);
  letter-spacing: 0.07em;
  text-transform: uppercase;
}

dialog p { overflow-wrap: anywhere }

.mono { font-family: var(--mono); overflow-wrap: anywhere }

@media (max-width: 640px) {
  .panel { padding: 0.85rem }
}
