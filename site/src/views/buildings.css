.walls { fill: #39405a; transition: fill 0.4s }
.building[data-site="lectures"] .walls, .building[data-site="elm"] .walls { fill: #5b3b3d }
.building[data-site="library"] .walls { fill: #585049 }
.building.cold[data-site] .walls { fill: #2f6f96 }
.roof { fill: #242a3e; stroke: #c9d6ee; stroke-width: 1.2; stroke-linejoin: round }
.windows { fill: #151a2b }
.lights { fill: #ffd483; opacity: 0; transition: opacity 0.4s, fill 0.4s }
.occupied .lights { opacity: 1 }
.cold .lights { fill: #d5f6ff }

.sign { fill: #0a0f18c8 }
.name, .reading { fill: var(--ink); text-anchor: middle }
.name { font-size: 14px; font-weight: 600 }
.room { font-size: 16px; font-weight: 700 }
.status { fill: #b6c1d4; font-size: 13px }
.occupied .room { fill: #ffd483 }
.cold .sign { fill: var(--frost) }
.cold :is(.name, .room, .status) { fill: #04222e }

.riser { fill: none; stroke: #3a4356; stroke-width: 12 }
.draw { fill: none }
.valve { fill: #10151f; stroke: #8592aa; stroke-width: 2 }
.handle { stroke: var(--ink); stroke-width: 3.5; stroke-linecap: round }
.opening { fill: var(--dim); font-size: 13px }
