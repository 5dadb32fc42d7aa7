.duct { fill: none; stroke: #3a4356; stroke-width: 10; stroke-linejoin: round }
.metal { fill: #566079 }
.cool { fill: #1d3b7a }
.hall { fill: #232a3d; stroke: #566079; stroke-width: 2 }
.rim, .spokes { fill: none; stroke: #66718b; stroke-width: 4 }
.running :is(.rim, .spokes) { stroke: var(--heat) }
.tripped :is(.rim, .spokes, .hall) { stroke: var(--alarm) }
.turning { animation: turn 1.2s linear infinite }
.lamp { fill: #566079 }
.tripped .lamp { fill: var(--alarm); animation: blink 1s steps(2) infinite }
.caption { fill: var(--dim); font-size: 13px; text-anchor: middle }
.figure { fill: var(--ink); font-size: 17px; font-weight: 700; text-anchor: middle }
.tripped .load { fill: var(--alarm) }

.firebox, .gauge { fill: var(--well) }
.level { fill: var(--oil) }
.flame { fill: #3a4356; transform-box: fill-box; transform-origin: bottom }
.oil { fill: var(--ink) }
[data-firing=warming_up] .flame { fill: #6fb1ff; scale: 0.6 }
[data-firing=burning] .flame { fill: var(--oil); animation: flicker 0.5s ease-in-out infinite alternate }
[data-firing=burning] .hall { stroke: var(--oil) }
[data-firing=out_of_oil] .firing { fill: var(--alarm) }

.puff { fill: #e8edf6; opacity: 0.3; animation: rise 3s linear infinite }
.puff:nth-child(2) { animation-delay: -1s }
.puff:nth-child(3) { animation-delay: -2s }
.dumping .puff { fill: #ff9b6b }

@keyframes turn {
  to { transform: rotate(360deg) }
}

@keyframes flicker {
  to { scale: 0.92 0.85 }
}

@keyframes blink {
  to { opacity: 0 }
}

@keyframes rise {
  from { opacity: 0.7; transform: scale(0.6) }
  to { opacity: 0; transform: translate(-14px, -52px) scale(2.3) }
}
