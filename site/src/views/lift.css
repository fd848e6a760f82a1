.lift, .platform, .arms { transition: translate 0.6s ease-in-out, d 0.6s ease-in-out }

.arms { fill: none; stroke: #d99a1c; stroke-width: 38 }
.rails { fill: none; stroke: var(--ink); stroke-width: 16 }

rect { fill: #f2b632; stroke: var(--ink); stroke-width: 14 }
circle { fill: #d8d2c4; stroke: var(--ink); stroke-width: 44 }
