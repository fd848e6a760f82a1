.scribble { fill: none; stroke: #55514b }
.can-1 { stroke: #4c8570 }
.can-2 { stroke: #b5853f }

.overspray { stroke-opacity: 0.13 }
