.caption { display: flex; align-items: center; justify-content: space-between; gap: 12px; min-height: 40px; padding: 3px 12px }
p { margin: 0; color: var(--dim); font-size: 12.5px; line-height: 1.35 }
b, .story { color: var(--ink); font-weight: 400 }
button { flex: none }
