.headline { font-size: 1.35rem; font-weight: 700; line-height: 1.2 }
.why { color: var(--dim) }
.why.refused { color: var(--frost) }
