:global(dialog.letters) { width: min(56rem, 100vw - 16px); max-width: none; padding: 0 clamp(12px, 3vw, 24px) 16px; scroll-padding-top: 4rem; }

/* Fifteen letters are a long way to scroll back, so the way out stays in view. */
header { position: sticky; top: 0; z-index: 1; display: flex; align-items: center; justify-content: space-between; margin: 0; padding-block: 8px; background: var(--panel); }
header button { margin: 0; }
h2 { font: 1.5rem var(--font-heading); }

section { display: grid; gap: 16px; margin: 0; padding-block: 16px; border-top: 1px solid #3c4566; }
hgroup { display: flex; flex-wrap: wrap; align-items: baseline; justify-content: space-between; gap: 0 12px; }
h3 { font: italic 1.3rem var(--font-heading); color: var(--paper); }
h4 { font: 600 0.75rem var(--font-sans); letter-spacing: 0.08em; text-transform: uppercase; color: var(--mist); }
.found { color: var(--pair); }

.kept { display: grid; grid-template-columns: repeat(auto-fit, minmax(min(17rem, 100%), 1fr)); align-items: start; gap: 10px 18px; }
.kept > div { display: grid; gap: 8px; }
canvas { border-radius: 4px; }
.words { font: 1.05rem / 1.4 var(--font-heading); color: var(--paper); }
blockquote { margin: 0; padding: 10px 14px; border: 0; border-radius: 3px; background: var(--paper); color: var(--ink); font: italic 1rem / 1.4 var(--font-heading); }
blockquote p { margin: 0 0 3px; }
.kept :global(.verdict) { flex-wrap: wrap; }
.kept button { margin-inline-start: auto; }
