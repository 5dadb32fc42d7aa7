.help { width: min(640px, 100vw - 24px); max-width: none }
h3 { font-size: 1rem }
b { color: var(--heat) }
