.help { width: min(760px, 100vw - 20px); max-width: none }
.columns { --column-width: 13rem; margin-top: 14px }
ul { display: grid; gap: 8px; margin: 0; padding: 0; list-style: none }
strong { color: var(--gold) }
