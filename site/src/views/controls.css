.panel { display: flex; flex-direction: column; gap: 8px }

fieldset {
  display: flex;
  flex: 1;
  flex-direction: column;
  gap: 8px;
  min-width: 0;
  margin: 0;
  padding: 0;
  border: 0;
}

.when { display: grid; grid-template-columns: 6fr 5fr; gap: 12px }
.when label { display: flex; align-items: center; gap: 6px; margin: 0; font-weight: 400 }
.when select { flex: 1; min-width: 0 }

.too-late { color: var(--hand); font-size: 12.5px }
.settings { flex: none }
.choices { display: grid; gap: 2px }
.choices small { color: var(--dim) }
.segmented { display: flex; flex-wrap: nowrap; width: 100%; background: var(--well) }
.segmented button { flex: 1 1 auto; min-width: 0; padding-inline: 4px }
.segmented button[aria-pressed="true"] { background: #33405a; color: var(--ink) }
.by-hand button[aria-pressed="true"] { background: var(--hand); color: #1e0f3a }

.hint { color: var(--dim); font-size: 12.5px }
.overrides { max-height: 11rem; margin: 0; padding: 0; overflow-y: auto; list-style: none; font-size: 12.5px }
.overrides:empty { display: none }
.overrides li { display: flex; align-items: center; justify-content: space-between; gap: 6px; margin: 0 }
.overrides b { color: var(--hand) }

.trip { width: 100%; margin-block: 8px 4px; border: 1px solid #a3352f; background: #4a1715; color: #ffd9d5 }
.trip:hover { background: #6b1f1b }
.trip.tripped { border-color: var(--power); background: #14432c; color: #d4ffe2 }
