.frame { border: 1.5px solid var(--ink) }
.wall { display: block; width: 100% }

.sidewalk { fill: #b9b3a6 }
.plinth { fill: #8d877b }

.reach {
  fill: none;
  stroke: var(--ink);
  stroke-width: 12;
  stroke-dasharray: 50 45;
  transition: translate 0.6s ease-in-out;
}

.sketch { fill: var(--intended); fill-opacity: 0.07; stroke: var(--intended); stroke-width: 18 }

.target .dot { fill: white; stroke: var(--intended); stroke-width: 16 }
.target .pulse { display: none; fill: none; stroke: var(--intended); stroke-width: 12 }
.next .dot { fill: var(--intended); stroke: white; paint-order: stroke; stroke-width: 30 }
.next .pulse { display: block; animation: pulse 1.6s ease-out infinite }

.target text {
  fill: var(--intended);
  stroke: white;
  stroke-width: 34;
  paint-order: stroke;
  font-size: 135px;
  font-weight: 700;
  text-anchor: middle;
  dominant-baseline: central;
}

@media (max-width: 44rem) {
  .sketch { stroke-width: 26 }
  .target .dot { scale: 1.4 }
  .target text { font-size: 175px }
  .frame :global(button) { width: 1.6rem; min-width: 0; height: 1.6rem; min-height: 0; padding: 0 }
}

/* Stepping back pulls away from the last patch. Her line is drawn, and then it's painted in. */
.receding { animation: recede 1.1s cubic-bezier(0.3, 0, 0.2, 1) }
.receding .doodles { opacity: 0.3; transition: opacity 0.8s 1s }
.paint, .true-line { animation: fade-in 0.8s 1.1s backwards }

.marked-line, .true-line { fill: none; stroke-width: 20 }
.marked-line { stroke: var(--marked); stroke-dasharray: 1; animation: draw 1.4s ease-in-out }
.true-line { stroke: var(--intended); stroke-dasharray: 45 50 }
.halo { stroke: white; stroke-width: 42 }
.mark { fill: var(--marked); stroke: white; stroke-width: 10 }

@keyframes recede {
  from { scale: 2.75 }
}

@keyframes draw {
  from { stroke-dashoffset: 1 }
}

@keyframes pulse {
  from { scale: 0.6 }
  to { scale: 2.2; opacity: 0 }
}
