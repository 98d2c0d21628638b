.aside { grid-column: 1 / -1; display: grid; gap: 10px; padding: 14px 18px; border: 1px solid var(--pair); border-radius: 12px; background: var(--night); scroll-margin-block: 1px; }
#aside-text, .ending { display: grid; gap: 4px; }
h3 { font: 1.2rem var(--font-heading); color: var(--pair); }
.ending p { font: 1.05rem / 1.4 var(--font-heading); color: var(--paper); }
small { color: var(--mist); }
