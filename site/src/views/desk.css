.desk { grid-area: desk; display: grid; align-content: center; gap: 10px; }

.sheet { position: relative; container-type: inline-size; }
#flat-copy { aspect-ratio: 760 / 700; border-radius: 4px; }

/* Each wing's water is shown on the corner that's folded under it. */
.water { position: absolute; top: 3cqw; display: grid; color: #54492f; font-size: max(3.4cqw, 12px); line-height: 1.3; pointer-events: none; }
.water.left { left: 4cqw; }
.water.right { right: 4cqw; justify-items: end; }
.water small { color: inherit; font-size: 0.8em; }
.water b { display: flex; align-items: center; gap: 0.2em; font-variant-numeric: tabular-nums; }
.water.heavy b, .water em { color: #14539b; }

.tallies { display: grid; grid-template-columns: 1fr 1fr; gap: 10px; margin: 0; }
.tallies div { display: flex; flex-wrap: wrap; align-items: baseline; justify-content: space-between; gap: 0 8px; padding: 8px 12px; border-radius: 10px; background: var(--panel); }
.tallies dt { color: var(--mist); font-size: 0.85rem; }
.tallies dd { margin: 0; font-size: 1.15rem; font-weight: 700; font-variant-numeric: tabular-nums; }
.rude dd { color: var(--rude); }
.kind dd { color: var(--kind); }

.exposed { overflow: hidden; color: var(--mist); text-align: center; text-overflow: ellipsis; white-space: nowrap; }
.exposed span { color: var(--paper); }

@media (orientation: portrait) {
  .desk { justify-self: center; width: min(100%, 48dvh * 760 / 700); }
}

@media (max-width: 600px), (max-height: 500px) {
  .desk, .tallies { gap: 6px; }
  .tallies div { gap: 0 4px; padding: 4px 8px; }
  .tallies dt { font-size: 0.72rem; }
  .tallies dd { font-size: 0.9rem; }
  .exposed { display: none; }
}
