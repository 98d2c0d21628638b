nav { display: flex; gap: 4px; }
button { flex-direction: column; gap: 1px; height: auto; padding: 3px 10px 5px; color: var(--mist); font-size: 0.85rem; }
button[aria-pressed="true"] { background: var(--panel); color: var(--paper); box-shadow: inset 0 0 0 1px #59638a; }
button :global(svg) { width: 11px; height: 11px; }
.numeral { display: none; }

@media (max-width: 1080px) {
  .title { display: none; }
  .numeral { display: inline; }
}

@media (max-width: 600px) {
  nav { order: 1; width: 100%; }
  button { flex: 1; flex-direction: row; gap: 4px; padding: 2px; }
}
