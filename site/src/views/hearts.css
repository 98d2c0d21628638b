.hearts, .hearts span { display: inline-flex; gap: 1px; color: #8f8fa0; }
.hearts .won { color: #e8505f; }
.won :global(svg) { fill: currentColor; }

.verdict { display: flex; align-items: center; gap: 8px; }
