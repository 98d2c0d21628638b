.arrival {
  align-self: end;
  justify-self: center;
  display: grid;
  grid-template-columns: repeat(auto-fill, minmax(min(18rem, 100%), 1fr));
  align-items: end;
  gap: 12px;
  width: min(100%, 52rem);
}

/* The page scrolls by whole pixels, which could leave a sliver out of view. */
.arrival, .answer { scroll-margin-block: 1px; }

section { display: grid; gap: 8px; padding: 14px 18px; border-radius: 12px; animation: rise 0.45s both; }
h2 { font: 600 0.75rem var(--font-sans); letter-spacing: 0.08em; text-transform: uppercase; }
blockquote { margin: 0; padding: 0; border: 0; color: inherit; font: 1.05rem / 1.4 var(--font-heading); overflow-wrap: anywhere; }

.reading { background: rgb(21 26 43 / 0.9); color: var(--paper); }
.reading h2 { color: var(--mist); }
.reading blockquote { font-size: 1.15rem; }
.reading button { justify-self: start; }
.reading span { transition: opacity 0.25s; }
.unread { visibility: hidden; opacity: 0; }
.rude { color: var(--rude); text-decoration: underline wavy 1px; text-underline-offset: 3px; }
.kind { color: var(--kind); }
.pair { padding-inline: 0.2em; border: 1px solid; color: var(--pair); }

.answer { border-radius: 3px; background: var(--paper); color: var(--ink); box-shadow: 0 8px 28px rgb(0 0 0 / 0.45); }
.answer h2 { color: #75684c; }
.answer blockquote { font-style: italic; }
.answer blockquote p { margin: 0 0 3px; animation: write 0.6s both; }
.answer :global(.hearts) { font-size: 1.35rem; }

@keyframes rise { from { opacity: 0; translate: 0 14px; } }
@keyframes write { from { clip-path: inset(0 100% 0 0); } to { clip-path: inset(0); } }

@media (prefers-reduced-motion: reduce) {
  section, .answer blockquote p { animation: none; }
}
