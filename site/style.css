@import "stet/look";

@palette { color: #1c4fb8; gray: warm; buttons: ink }

:root {
  --paper: #f8f4ea;
  --ink: #26231f;
  --rule: #ddd5c2;
  --plaster: #ebe6da;

  /* Everywhere on the page, blue is what was intended and red is what the learner did. */
  --intended: #1c4fb8;
  --marked: #d11f4b;
  --notice: #b06a00;

  --radius: 4px;
  --font-heading: "Iowan Old Style", "Palatino Linotype", Palatino, Georgia, "Liberation Serif", serif;
}

body { background: var(--paper) }

svg { stroke-linecap: round; stroke-linejoin: round }

.plaster { background: var(--plaster) url(/plaster.svg) }

.eyebrow {
  margin: 0;
  color: var(--muted-foreground);
  font: 600 0.72rem/1.4 var(--font-sans);
  letter-spacing: 0.1em;
  text-transform: uppercase;
}

@media (prefers-reduced-motion: reduce) {
  * { animation: none !important; transition: none !important }
}

@keyframes fade-in {
  from { opacity: 0 }
}
