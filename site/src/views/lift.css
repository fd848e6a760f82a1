.lift, .platform, .arms { transition: translate 0.6s ease-in-out, d 0.6s ease-in-out }

/* No can is violet. What's against the wall is also too broad to be a scribble, and pale enough for
   one to be read over it. */
.arms { fill: none; stroke: #dbcaf5; stroke-width: 85 }
.rails { fill: none; stroke: #c9a8f7; stroke-width: 55 }
rect { fill: #c9a8f7 }

.chassis { stroke: var(--ink); stroke-width: 14 }
circle { fill: #d8d2c4; stroke: var(--ink); stroke-width: 44 }
