.frame { border: 1.5px solid var(--ink) }
.patch { display: block; width: 100%; background-size: 600px; user-select: none }

.open { cursor: crosshair; touch-action: none }
.open.full { cursor: default }
.open .mark { cursor: grab }

.mark circle { fill: transparent }
.mark path { stroke: var(--marked); stroke-width: 12 }

.mark text {
  fill: var(--marked);
  stroke: var(--plaster);
  stroke-width: 12;
  paint-order: stroke;
  font-size: 56px;
  font-weight: 700;
}

/* The answer numbers each mark itself, where the true point isn't in the way. */
.patch:not(.open) .mark text { opacity: 0 }

.guides { stroke: var(--marked); stroke-width: 3; opacity: 0.7 }

.arriving { animation: fade-in 0.5s }

/* On a phone the figures are stacked, and she has to see both at once, with the buttons. Fig. 1
   takes 73vw of the height, and the rest takes up to 15rem. */
@media (max-width: 44rem) {
  .frame { max-width: clamp(16rem, 100svh - 73vw - 15rem, 44svh); margin: 0 auto }
}
