.book { width: min(60rem, 100% - 1.5rem); max-width: none; }
h2, h3, p { margin: 0; }
h2 { font-size: 1.6rem; font-weight: 400; outline: none; }
h3 { font-size: 1.25rem; font-weight: 400; }

.kinds { display: grid; grid-template-columns: repeat(auto-fit, minmax(min(16rem, 100%), 1fr)); gap: 1.25rem 2rem; }
.kind { display: grid; gap: 0.6rem; padding-top: 0.7rem; border-top: 1px solid var(--border); }
.next { font-size: 0.85rem; }

dl { display: flex; justify-content: space-between; gap: 0.5rem; margin: 0; }
dt { font-size: 0.75rem; font-weight: 400; color: var(--muted-foreground); }
dd { margin: 0; font-size: 1.15rem; font-weight: 600; }
.best { color: var(--gold); }
.escaped { color: var(--lie); }

.progress {
  display: grid;
  grid-template-columns: repeat(10, minmax(0, 1fr));
  align-items: end;
  min-height: calc(80px + 1.6rem);
  margin: 0;
  padding: 0.25rem;
  border-radius: var(--radius);
  background: var(--night);
  list-style: none;
}

.unwritten { grid-template-columns: 1fr; place-items: center; font-size: 0.85rem; }
li { display: grid; justify-items: center; margin: 0; font-size: 0.68rem; }
.bar { width: 70%; border-radius: 3px 3px 0 0; background: var(--gold); }
.bar.none { height: 2px; background: var(--muted-foreground); }

@media (forced-colors: active) {
  .progress { outline: 1px solid GrayText; }
  .bar, .bar.none { background: CanvasText; }
}
