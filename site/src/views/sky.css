.stars, .snow { stroke: #fff; stroke-linecap: round }
.stars { stroke-width: 1.6 }
.snow { stroke-width: 2.6; opacity: 0.5; animation: fall 14s linear infinite }
.sun { fill: #fff3c4; stroke: #fff3c440; stroke-width: 14 }
.moon { fill: #dfe7fa }
.hills { fill: #0d163066 }

@keyframes fall {
  to { transform: translateY(240px) }
}
