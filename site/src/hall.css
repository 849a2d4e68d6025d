.hall { display: block; flex: 1; min-width: 0; max-width: 44rem }
.ground { fill: #31252b; mask-image: linear-gradient(90deg, transparent, black 3%, black 97%, transparent) }
.hatch-line { fill: #b8935e }

path { stroke: transparent; stroke-width: 0.8; transition: fill 0.5s, stroke 0.5s }
.room { fill: #4a2f38 }
.glass { fill: #6b4c42 }
.wall { fill: #f3e7d3 }
.line { fill: none; stroke: #d8bd92; stroke-width: 1.1 }
.velvet { fill: #e04a63 }
.brass { fill: #f5c462 }
.wood { fill: #c08a52 }
.beam { fill: rgb(255 226 150 / 0.2); pointer-events: none }
.water { fill: #5fb3d9 }
.leaf { fill: #6fb585 }
.hatched { fill: url(#hatch); stroke: #b8935e }

.stripe { fill: #7fdcc8 }
.switched path { stroke: #7fdcc8 }
.switched path:not(.line, .beam) { fill: url(#stripes) }

.lit path { stroke: var(--spot); stroke-width: 1.4 }
.lit path:not(.line, .room, .beam) { fill: var(--spot) }
.gone path { stroke: rgb(243 231 211 / 0.35); stroke-width: 0.7; stroke-dasharray: 2 2 }
.gone path:not(.line) { fill: transparent }
