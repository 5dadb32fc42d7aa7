dl { display: grid; grid-template-columns: repeat(4, minmax(0, 1fr)); gap: 12px; margin: 0 }

div {
  display: flex;
  flex-wrap: wrap;
  align-content: start;
  align-items: baseline;
  justify-content: space-between;
  column-gap: 8px;
  padding: 4px 12px;
  border: 1px solid var(--hairline);
  border-radius: 12px;
  background: var(--panel);
}

dt { color: var(--ink); font-size: 12.5px; font-weight: 400 }
dd { flex-basis: 100%; margin: 0; color: var(--dim); font-size: 12px }
.figure { color: var(--ink); font-size: 1.35rem; font-weight: 700; line-height: 1.2; white-space: nowrap }
.alarm { border-color: var(--frost) }
.alarm .figure { color: var(--frost) }

@media (max-width: 760px) {
  dl { grid-template-columns: repeat(2, minmax(0, 1fr)); gap: 8px }
  div { padding-block: 8px }
}
