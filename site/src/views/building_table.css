.building-table {
  --row-background: var(--panel);
  display: grid;
  grid-template-columns: minmax(0, 1fr);
  align-content: start;
  gap: 8px;
}

.building-table :global(:is(table, tr, th, td)) { background: var(--panel); border-color: var(--hairline) }
.building-table :global(:is(th, td)) { height: 38px; padding: 0 6px; font-size: 13px; white-space: nowrap }
