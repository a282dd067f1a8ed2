svg {
  position: absolute;
  inset: 0;
  width: 100%;
  height: 100%;
  pointer-events: none;
  color: var(--cream);
}

line, circle { fill: none; stroke: currentColor; stroke-width: 2; }
.false { color: var(--lie); }
.false .ray, .false .onward, .false .end { stroke-width: 4; }

.tip { fill: currentColor; }
.base { stroke-dasharray: 2 7; opacity: 0.8; }
.ray, .onward { stroke-dasharray: 1; }
.ray { animation: draw 0.45s ease-in both; }
.onward { opacity: 0.6; animation: draw 0.7s 0.45s ease-out both; }
.false .onward { opacity: 1; }
.end { animation: arrive 0.3s 1.05s both; }
.outline { stroke: var(--lie); stroke-width: 1.3; stroke-linecap: round; animation: arrive 0.6s 1.05s both; }
.fill { fill: var(--changed); }

/* A false outline is in the shadow's shape, which its own lines mustn't bury. */
.thin .false :is(.ray, .onward) { stroke-width: 1.6; }
.thin .false .base { stroke-width: 1; opacity: 0.5; }
.thin .false .tip { r: 3px; }
.thin .outline { stroke-width: 0.55; }

@keyframes draw { from { stroke-dashoffset: 1; } }
@keyframes arrive { from { opacity: 0; } }
