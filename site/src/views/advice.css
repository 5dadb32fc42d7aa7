/* The height is held steady, so that the controls below don't move as the sentences change. */
.advice { display: flex; flex-direction: column; gap: 6px; min-height: 28em }
.headline { font-size: 1.35rem; font-weight: 700; line-height: 1.2 }
.why { color: var(--dim) }
.why.refused { color: var(--frost) }
.detail { display: flex; gap: 8px }
.detail :global(svg) { flex: none; margin-top: 2px; color: var(--heat) }

/* On a narrower screen, the controls aren't below. */
@media (max-width: 1240px) {
  .advice { min-height: 22em }
}
