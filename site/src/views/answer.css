path { fill: none; stroke-width: 7 }
.marked-line { stroke: var(--marked); opacity: 0.6 }
.true-line { stroke: var(--intended); stroke-dasharray: 22 18 }

.true-point { fill: var(--intended); stroke: white; stroke-width: 5 }
line { stroke: var(--ink); stroke-width: 5 }

.clearing { fill: var(--notice); opacity: 0.1 }
.twin circle { fill: none; stroke: var(--notice); stroke-width: 7; stroke-dasharray: 2 16 }
.twin text, .remark text { fill: #7a4a00 }
.remark text { stroke: none; font: italic 44px var(--font-heading) }

text {
  fill: var(--ink);
  stroke: var(--paper);
  stroke-width: 14;
  paint-order: stroke;
  font-size: 48px;
  font-weight: 600;
  text-anchor: middle;
}
