h2 { font: 1.5rem var(--font-heading); }
textarea { min-height: 6.5rem; font: italic 1.1rem / 1.4 var(--font-heading); }
dl { display: grid; grid-template-columns: auto 1fr; gap: 4px 12px; margin: 0; }
dt { color: var(--mist); }
dd { margin: 0; }
.rude { color: var(--rude); }
.kind { color: var(--kind); }
