.balance { display: flex; flex-direction: column; gap: 10px }
dl { display: grid; grid-template-columns: minmax(0, 1fr); gap: 8px; margin: 0 }
dl > div { position: relative; display: flex; justify-content: space-between; gap: 8px; padding-bottom: 8px; --bar: var(--alarm) }
dt { color: var(--ink); font-weight: 400 }
dt span { display: inline-block; width: 1.1em; color: var(--dim) }
dd { margin: 0; font-weight: 700; white-space: nowrap }

dl > div::before, i { position: absolute; bottom: 0; left: 0; height: 5px; border-radius: 3px }
dl > div::before { content: ""; width: 100%; background: var(--well) }
i { background: var(--bar) }
i.negative { background: repeating-linear-gradient(90deg, var(--bar) 0 3px, transparent 3px 5px) }
dl > .produced { --bar: var(--power) }
dl > .oil { --bar: var(--oil) }
dl > .part { padding-left: 1.1em; font-size: 12.5px }
.part :is(dt, dd) { color: var(--dim) }
dl > .delivered { --bar: var(--heat) }
dl > .stored { --bar: #cf6fd0 }
p { color: var(--dim); font-size: 12px }
