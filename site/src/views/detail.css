.detail { display: flex; gap: 8px }
.detail :global(svg) { flex: none; margin-top: 2px; color: var(--heat) }
