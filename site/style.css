@import "stet/look";

@palette { color: #f0b45a; gray: cool }

:root {
  --font-heading: Georgia, "Liberation Serif", serif;
  --font-size: 15px;
  --radius: 10px;
  --night: #151a2b;
  --panel: #222940;
  --mist: #aab4d0;
  --paper: #fbf5e6;
  --ink: #26305c;
  --rude: #ff9088;
  --kind: #ffd95e;
  --pair: #dcb0ff;
}

html, body { background: var(--night); }

/* The town and the flat copy stand side by side, and fill the window. */
.game {
  display: grid;
  grid-template:
    "header header" auto
    "stage desk" minmax(0, 1fr)
    / minmax(0, 1fr) clamp(240px, min(42vw, (100dvh - 200px) * 760 / 700), 820px);
  gap: 12px 18px;
  height: 100dvh;
  padding: 12px 18px 18px;
  background: var(--night);
  outline: none;
}

/* A reply may need the header's height too, so the page grows to let that be scrolled away. */
.game:has(.answer) { height: auto; min-height: 100dvh; }

.game > header { grid-area: header; display: flex; flex-wrap: wrap; align-items: center; gap: 8px 14px; }
h1 { margin: 0 auto 0 0; font-size: 1.7rem; font-style: italic; font-weight: 400; color: var(--paper); }
dialog { background: var(--panel); }
canvas { display: block; width: 100%; }
.flying canvas { touch-action: none; cursor: crosshair; }

.stage { grid-area: stage; position: relative; overflow: hidden; border-radius: 14px; }
#sky { position: absolute; height: 100%; }

.cards { grid-area: stage; z-index: 1; display: grid; padding: 16px; overflow-y: auto; }
.cards:not(:has(section)) { display: none; }

/* A name with no spaces can be wider than a phone. */
.stage, .cards { overflow-wrap: anywhere; }

.notice {
  place-self: start center;
  display: grid;
  gap: 10px;
  max-width: 36rem;
  padding: 18px 22px;
  border-radius: 12px;
  background: rgb(21 26 43 / 0.86);
  font-size: 1rem;
  line-height: 1.45;
  scroll-margin-block: 8px;
}

.notice h2 { font: 1.5rem var(--font-heading); color: var(--paper); }
.cards footer { display: flex; flex-wrap: wrap; align-items: center; gap: 8px 12px; }
.cards footer small { color: var(--mist); font-size: 0.875rem; }
.notice .rude { color: var(--rude); text-decoration: underline wavy 1px; text-underline-offset: 3px; }
.notice .kind { color: var(--kind); }
.notice .pair { padding-inline: 0.2em; border: 1px solid; color: var(--pair); }
.for-touch { display: none; }

@media (pointer: coarse) {
  .for-touch { display: inline; }
  .for-mouse { display: none; }
}

/* The header's buttons give up their words before it would take a second row. */
@media (max-width: 880px) {
  .game > header .wide-only { display: none; }
}

/* In a tall window they're stacked, and the town takes whatever height the flat copy leaves. */
@media (orientation: portrait) {
  .game {
    grid-template: "header" auto "stage" minmax(170px, 1fr) "cards" auto "desk" auto / minmax(0, 1fr);
    gap: 0;
    height: auto;
    min-height: 100dvh;
    padding: 6px 10px 10px;
  }

  .stage { margin-block: 6px 8px; }
  .cards { grid-area: cards; padding: 0 0 8px; overflow: visible; }
  .notice { background: var(--panel); }
}

@media (max-width: 600px), (max-height: 500px) {
  h1 { font-size: 1.3rem; }
  .game > header { gap: 0 4px; }
  .notice { padding: 12px 14px; font-size: 0.92rem; }
  .notice h2 { font-size: 1.2rem; }
}

@media (orientation: landscape) and (max-height: 500px) {
  .game { grid-template-columns: minmax(0, 1fr) min(46vw, (100dvh - 105px) * 760 / 700); gap: 4px 10px; padding: 4px 10px 8px; }
  .cards { padding: 8px; }
}
