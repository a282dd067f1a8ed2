.panel, .turn { display: grid; gap: 0.7rem; align-content: start; }
h2, h3, p { margin: 0; }
h2 { font-size: 1.7rem; font-weight: 400; }
h3 { font-size: 1.25rem; font-style: italic; font-weight: 400; color: var(--gold); }
h3.escaped { color: var(--lie); }
strong { color: var(--gold); font-weight: 600; }
.primary { min-height: 2.6rem; }
.muted { font-size: 0.85rem; }
.legend { padding-left: 0.6rem; border-left: 0.6rem solid var(--changed); }
.segmented { display: grid; grid-template-columns: 1fr 1fr; width: 100%; }
.tally { display: flex; flex-wrap: wrap; justify-content: space-between; gap: 0 1rem; font-size: 0.85rem; }

/* The legend's green is the picture's, which high contrast leaves alone. */
@media (forced-colors: active) {
  .legend { forced-color-adjust: none; color: CanvasText; }
}
