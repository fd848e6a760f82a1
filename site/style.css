@import "stet/look";

@palette { color: #1c4fb8; gray: warm; buttons: ink }

:root {
  /* The page is a printed manual, so it has no dark mode. */
  color-scheme: light;

  --paper: #f8f4ea;
  --ink: #26231f;
  --rule: #ddd5c2;
  --plaster: #ebe6da;

  /* Everywhere on the page, blue is what was intended and red is what the learner did. */
  --intended: #1c4fb8;
  --marked: #d11f4b;
  --notice: #b06a00;

  --radius: 4px;
  --font-heading: "Iowan Old Style", "Palatino Linotype", Palatino, Georgia, "Liberation Serif", serif;
}

html, body { background: var(--paper) }

h2, h3 { font-family: var(--font-heading) }

button:not(.primary, .danger, .ghost, [role="tab"]) {
  border: 1px solid #b5ac98;
  background: #fffdf7;
  color: var(--ink);
}

[role="tablist"] { gap: 3px; border: 0; box-shadow: none }

[role="tab"] {
  justify-content: center;
  min-width: 2.1rem;
  height: 2.1rem;
  min-height: 0;
  padding: 0 0.5rem;
  border: 1px solid var(--ink);
  border-radius: var(--radius);
  color: var(--ink);
}

[role="tab"][aria-selected="true"] { background: var(--ink); color: var(--paper) }
[role="tab"]:is(:disabled, [aria-disabled="true"]) { border-style: dashed; opacity: 0.45 }

svg { stroke-linecap: round; stroke-linejoin: round }

.plaster { background: var(--plaster) url(/plaster.svg) }

.eyebrow {
  margin: 0;
  color: var(--muted-foreground);
  font: 600 0.72rem/1.4 var(--font-sans);
  letter-spacing: 0.1em;
  text-transform: uppercase;
}

@media (prefers-reduced-motion: reduce) {
  * { animation: none !important; transition: none !important }
}

@keyframes fade-in {
  from { opacity: 0 }
}
