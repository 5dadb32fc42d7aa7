.report { width: min(700px, 100vw - 24px); max-width: none }
.verdict { color: var(--heat); font-size: 1.15rem; font-weight: 600 }
.note { color: var(--dim); font-size: 12.5px }
