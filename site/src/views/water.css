.casing { fill: none; stroke: #3a4356; stroke-width: 30 }
.bore { fill: none; stroke: #090d15; stroke-width: 25 }
.ruler { fill: var(--dim); font-size: 13px; text-anchor: middle }
.slug text { fill: #fff; font-size: 12.5px; font-weight: 600; text-anchor: middle }
.slug.bright text { fill: #2b1000 }
.slug { cursor: pointer }
.slug:hover rect, .followed rect { stroke: #fff; stroke-width: 3 }
.marker { fill: #fff }
