.report { width: min(900px, 100vw - 24px); max-width: none }
.verdict { color: var(--heat); font-size: 1.15rem; font-weight: 600 }
.note { color: var(--dim); font-size: 12.5px }

/* Nine columns have to fit at every width at which the rows aren't yet cards. */
.results :global(:is(th, th *)) { white-space: normal; line-height: 1.15 }

/* A card draws its labels in the cells' padding, so that's only trimmed above the cards' width. */
@container (width > 48rem) {
  .results :global(:is(th, td)) { padding-inline: 6px }
}
