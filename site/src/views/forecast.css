.forecast {
  position: absolute;
  inset: 0 0 auto;
  display: grid;
  grid-template-columns: 1fr auto;
  align-items: center;
  gap: 0 14px;
  padding: 6px 8px 22px 22px;
  background: linear-gradient(rgb(12 16 32 / 0.6), transparent);
  color: white;
  pointer-events: none;
}

button { color: inherit; pointer-events: auto; }
p { grid-column: 1 / -1; font: italic clamp(0.95rem, 1.6vw, 1.25rem) var(--font-heading); text-align: center; text-shadow: 0 1px 4px #0c1020; }

.route { position: relative; height: 3px; border-radius: 2px; background: rgb(255 255 255 / 0.4); }
.route span { position: absolute; top: 50%; translate: 0 -50%; }

/* The far window is at the end of the line. */
.route::after { content: ""; position: absolute; top: -7px; right: -4px; width: 12px; height: 16px; border-radius: 6px 6px 1px 1px; background: #ffd684; }

.rain { border-radius: 5px; }
.drizzle { height: 7px; background: #a5d2ff; }
.shower { height: 12px; background: #62aaf5; }
.downpour { height: 20px; background: #3577e0; }
.route .plane { z-index: 1; display: flex; font-size: 1.5rem; translate: -50% -50%; color: var(--night); }
.plane :global(svg) { fill: white; stroke-width: 1.2; }
