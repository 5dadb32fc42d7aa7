.timeline { padding-block: 10px }
header { display: flex; flex-wrap: wrap; align-items: center; justify-content: space-between; gap: 4px 16px; margin-bottom: 6px }
.legend { display: flex; flex-wrap: wrap; gap: 2px 14px; margin: 0; padding: 0; list-style: none }
.legend li { display: flex; align-items: center; gap: 5px; margin: 0; color: var(--dim); font-size: 12px }
.key { width: 14px; height: 8px; border-radius: 2px }
.key.pays { background: var(--power) }
.key.in-use { height: 3px; background: #fff }
.key.too-cold { background: var(--frost) }

.stop-below, .stop-below label { display: flex; align-items: center; gap: 6px; margin: 0; white-space: nowrap }
.stop-below label { font-weight: 400 }
.stop-below select { width: 6.5em }
.stop-below small { color: var(--dim) }

.scroller { overflow-x: auto }

.chart {
  --titles: 104px;
  position: relative;
  display: grid;
  grid-template-columns: var(--titles) 1fr;
  min-width: 860px;
  font-size: 11.5px;
  line-height: 20px;
}

/* The titles stay in view while a narrow screen scrolls sideways. */
.title, .sites { position: sticky; left: 0; z-index: 2; background: var(--panel); font-size: 12px }
.title { display: flex; align-items: center; gap: 4px; white-space: nowrap }
.title small { color: var(--dim); font-size: 11px }
.sites span { position: absolute; right: 8px; color: var(--dim); translate: 0 -50% }

.lane { position: relative; display: flex; min-width: 0 }
.lane > span { position: relative; flex: 1 1 0; min-width: 0; text-align: center }
.lane svg { position: absolute; inset: 0; width: 100%; height: 100% }

.hours span { padding-left: 3px; border-left: 1px solid var(--hairline); color: var(--dim); text-align: left }
.hours .midnight { color: var(--ink); font-weight: 700 }
.weather { color: #b9d2f2 }

.prices { height: 48px; margin-bottom: 4px }
.prices span { display: flex; flex-direction: column; justify-content: end; color: var(--dim); line-height: 16px }
.prices i { flex: none; min-height: 1px; margin-inline: 2px; border-radius: 3px 3px 0 0; background: #3d5a56 }
.prices .pays { color: var(--power) }
.prices .pays i { background: var(--power) }

.prices .below { color: var(--cheap); font-weight: 700 }
.prices .below i { background: var(--cheap) }
.prices .negative { color: var(--alarm) }
.below::before { content: "▼"; color: var(--cheap); font-size: 10px; line-height: 11px }

.loads, .burners, .tank { margin-bottom: 4px; background: var(--well) }
.loads { height: 28px; font-size: 10.5px }
.loads span { padding-top: 10px }
.loads .area { fill: #2c7a55 }
.loads .off, .burners .off { color: var(--dim) }
.burners { font-size: 10.5px }
.burners .area { fill: #a8481a }
.tank { height: 34px }
.tank .area { fill: #ffb34744; stroke: var(--heat); vector-effect: non-scaling-stroke }

.supply span { color: #fff; font-weight: 600 }
.supply .bright { color: #2b1000 }

.heat-map { height: 124px }
.band { shape-rendering: crispEdges }
path.in-use, path.too-cold { fill: none; vector-effect: non-scaling-stroke }
path.in-use { stroke: #fff; stroke-width: 2.5 }
path.too-cold { stroke: var(--frost); stroke-width: 9 }

.overlay { position: absolute; inset: 0 0 0 var(--titles); display: flex }
.past { position: absolute; inset: 0 auto 0 0; border-right: 2px solid #fff; background: #141b2980; pointer-events: none }

.key.by-hand { border: 2px solid var(--hand) }
.held { box-shadow: inset 0 0 0 2px var(--hand) }
.hour { flex: 1 1 0; min-width: 0; height: auto; padding: 0; border-radius: 0; background: none; opacity: 1 }
.hour:enabled { cursor: pointer }
.hour:enabled:hover { background: #ffffff22 }
.hour.chosen { border-block: 2px solid var(--hand); background: #d3b3ff1c }

.key.refused, .key.below { width: auto; height: auto; font-style: normal }
.refused::before { content: "❄︎"; color: var(--frost); font-size: 12px }
.loads .refused::before { position: absolute; inset: 0 0 auto; line-height: 15px }
