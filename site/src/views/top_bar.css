header, .transport, .setup, h1 { display: flex; align-items: center; gap: 8px }
header { flex-wrap: wrap; justify-content: space-between; gap: 8px 20px }
h1 { margin: 0; font-size: 1.2rem; white-space: nowrap }
h1 :global(svg) { color: var(--heat) }
.transport { flex-wrap: wrap }
.clock { min-width: 5.2em; margin: 0; font-size: 1.4rem; font-weight: 700; white-space: nowrap }
.run { min-width: 6.4em }
select { width: auto }
