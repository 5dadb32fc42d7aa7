:global(.advice) .forecast {
  margin-top: auto;
  padding: 6px 10px;
  border-radius: 8px;
  background: #12301f;
  color: #a9efc0;
}

:global(.advice) .forecast.caution { background: #12303d; color: var(--frost) }
:global(.advice) .forecast.cold { background: var(--frost); color: #04222e; font-weight: 600 }
