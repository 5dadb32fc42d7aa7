.surprises { display: flex; flex-direction: column; gap: 8px }

button {
  flex: 1;
  justify-content: start;
  gap: 12px;
  width: 100%;
  height: auto;
  padding: 8px 12px;
  border: 1px solid var(--hairline);
  background: #1b2436;
  text-align: start;
  white-space: normal;
}

button:enabled:hover { background: #243049 }
button :global(svg) { flex: none; color: var(--heat) }
small { display: block; color: var(--dim); font-size: 12px; font-weight: 400; line-height: 1.35 }
