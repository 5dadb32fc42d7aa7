@import "stet/look";

@palette { color: #f59e2e; gray: cool }

/* A control room is kept dim, so the page is always dark. */
:root {
  color-scheme: dark;
  --font-size: 14px;
  --ink: #e8edf6;
  --dim: #9aa7bd;
  --panel: #141b29;
  --well: #0d131e;
  --hairline: #263044;
  --heat: #ffb347;
  --oil: #ff8a4c;
  --power: #7fdc9b;
  --frost: #7ee3ff;
  --hand: #d3b3ff;
  --cheap: #ffe066;
  --alarm: #ff7a70;
}

html, body {
  background: #0a0f18;
  color: var(--ink);
  font-variant-numeric: tabular-nums;
}

.console {
  background: none;
  display: grid;
  gap: 12px;
  max-width: 1640px;
  margin-inline: auto;
  padding: 0 16px 32px;
  outline: none;
}

.console > * { min-width: 0 }

.desk { display: grid; grid-template-columns: minmax(0, 1fr) 324px; gap: 12px }
.screens, .sidebar { display: flex; flex-direction: column; gap: 12px; min-width: 0 }
.screens > :last-child, .sidebar > :last-child { flex-grow: 1 }

.details { display: grid; grid-template-columns: minmax(0, 2fr) minmax(0, 1fr) 324px; gap: 12px }

@media (max-width: 1240px) {
  .details { grid-template-columns: repeat(auto-fit, minmax(min(300px, 100%), 1fr)) }
  .details > :first-child { grid-column: 1 / -1 }
  .desk { grid-template-columns: minmax(0, 1fr) }
  .sidebar { display: grid; grid-template-columns: repeat(auto-fit, minmax(min(300px, 100%), 1fr)) }
}

/* On a phone, the controls come straight after the picture that shows what they do. */
@media (max-width: 760px) {
  .console { padding-inline: 10px }
  .screens, .sidebar { display: contents }
  .sidebar > .advice { order: 1 }
  .screens > .timeline { order: 2 }
}

dialog { background: var(--panel) }
dialog :is(table, tr, th, td) { background: var(--panel) }
dialog h2 { outline: none }

.panel {
  min-width: 0;
  padding: 14px;
  border: 1px solid var(--hairline);
  border-radius: 12px;
  background: var(--panel);
}

.panel h2 {
  margin: 0;
  color: var(--dim);
  font-size: 0.75rem;
  font-weight: 600;
  letter-spacing: 0.08em;
  text-transform: uppercase;
}

.panel p { margin: 0 }

@media (prefers-reduced-motion: reduce) {
  .console * { animation: none !important }
}
