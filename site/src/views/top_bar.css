header, .transport, .setup, h1 { display: flex; align-items: center; gap: 8px }
header { flex-wrap: wrap; justify-content: space-between; gap: 8px 20px }
h1 { margin: 0; font-size: 1.2rem; white-space: nowrap }
h1 :global(svg) { color: var(--heat) }
.transport { flex-wrap: wrap }
.clock { min-width: 5.2em; margin: 0; font-size: 1.4rem; font-weight: 700; white-space: nowrap }
.run { min-width: 6.4em }
select { width: auto }

/* The clock and its controls stay in reach while the page scrolls. */
header { position: sticky; top: 0; z-index: 5; margin-bottom: -10px; padding-block: 10px; background: #0a0f18 }

@media (max-width: 760px) {
  header { display: contents }
  h1 { margin-top: 10px }
  .transport { position: sticky; top: 0; z-index: 5; padding-block: 6px; background: #0a0f18 }
  .clock { margin-right: auto }
  .segmented { display: flex; width: 100% }
  .segmented button { flex: 1 }
}
