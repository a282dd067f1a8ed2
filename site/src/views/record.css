.record { display: grid; gap: 0.7rem; padding-top: 0.8rem; border-top: 1px solid var(--border); }
h3, dl, dd { margin: 0; }
dl { display: flex; justify-content: space-between; gap: 0.5rem; font-size: 0.75rem; }
dl > div { display: flex; align-items: baseline; gap: 0.3rem; }
dt { font-size: inherit; font-weight: 400; color: var(--muted-foreground); }
dd { font-weight: 600; }

.caught { color: var(--gold); }
.escaped { color: var(--lie); }

.dot { width: 10px; height: 10px; border: 2px solid #5a4f80; border-radius: 50%; }
.dot.caught { border-color: currentColor; background: currentColor; }
.dot.escaped { border-color: currentColor; border-radius: 1px; rotate: 45deg; }

.scale { position: relative; height: 16px; margin-inline: 6px; }
.scale .dot { position: absolute; top: 3px; margin-left: -5px; }

.scale::before {
  content: "";
  position: absolute;
  inset: 4px -6px;
  background: #3b3160;
  clip-path: polygon(0 45%, 100% 0, 100% 100%, 0 55%);
}

.route { display: flex; gap: min(0.85rem, 2.2vw); margin: 0; padding: 0.4rem 2px; list-style: none; }
.route .dot { margin: 0; }
.here { outline: 1px solid var(--cream); outline-offset: 3px; }

/* High contrast drops any background that isn't one of its own colors. */
@media (forced-colors: active) {
  .dot.caught { background: CanvasText; }
  .scale::before { background: CanvasText; opacity: 0.45; }
}
