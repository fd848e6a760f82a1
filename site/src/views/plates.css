.plate { display: grid; grid-template-columns: 1fr 1fr; gap: 1rem; margin: 0.9rem 0 }

figure { margin: 0 }
svg { display: block; width: 100%; max-height: 10.5rem; border: 1px solid var(--ink); background: var(--paper) }

figcaption { margin-top: 0.3rem; color: var(--ink); font: italic 0.9rem/1.25 var(--font-heading) }
b { color: var(--marked); font-style: normal }
.right b { color: var(--intended) }

.doodle { fill: none; stroke: var(--ink); stroke-width: 1.2 }
.guide { fill: none; stroke: var(--intended); stroke-dasharray: 3 3.5 }
.dot { fill: var(--intended) }
.cross { stroke: var(--marked); stroke-width: 2.2 }
.line { fill: none; stroke: var(--marked) }
.ring { fill: none; stroke: var(--marked); stroke-width: 2.2 }
.dimension { fill: none; stroke: var(--intended); stroke-width: 0.8 }

text { fill: var(--intended); font: italic 12px var(--font-heading); text-anchor: middle; dominant-baseline: central }
