h2 { font: 1.5rem var(--font-heading); }
textarea { min-height: 6.5rem; font: italic 1.1rem / 1.4 var(--font-heading); }
dl { display: grid; grid-template-columns: auto 1fr; gap: 4px 12px; margin: 0; }
dt { color: var(--mist); }
dd { margin: 0; overflow-wrap: anywhere; }
.rude { color: var(--rude); }
.kind { color: var(--kind); }

/* The note and its lists grow only into the screen's spare height, so the buttons stay near. */
form { --spare-height: max(0px, 100dvh - 36rem); }
textarea { max-height: calc(6.5rem + var(--spare-height) / 2); }
dd { max-height: calc(1.5lh + var(--spare-height) / 4); overflow-y: auto; }
