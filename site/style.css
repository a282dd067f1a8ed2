@import "stet/look";

@palette { color: #8a6bd0 }

:root {
  --night: #17122b;
  --cream: #fff3dc;
  --gold: #ffcd7d;
  --lie: #6ff0ff;
  --changed: #7dff3a;
  --radius: 10px;
  --font-size: 15px;
  --font-heading: "Iowan Old Style", "Palatino Linotype", Palatino, Georgia, serif;
}

/* The page is always dark, and these tint the look to match the twilight. */
:root:has(.dark) {
  --background: var(--night);
  --card: #211a3c;
  --popover: #211a3c;
  --muted: #2a2248;
  --secondary: #2a2248;
  --accent: #332a56;
  --border: #372e58;
  --muted-foreground: #b7acd0;
  --primary: var(--gold);
  --primary-hover: #ffe2b0;
  --primary-foreground: var(--night);
}

/* The game is as wide as it can be while the whole picture fits the window's height. */
.game {
  display: grid;
  grid-template-columns: minmax(0, 1fr);
  align-content: center;
  gap: 0.8rem;
  width: min(100%, max(56rem, (100dvh - 7.8rem) * 1.6 + 21rem));
  min-height: 100dvh;
  margin: auto;
  padding: 0.8rem 1.25rem 1.25rem;
}

.game > header {
  display: flex;
  flex-wrap: wrap;
  align-items: center;
  justify-content: space-between;
  gap: 0.25rem 1rem;
}

h1 { margin: 0 auto 0 0; font-size: 1.9rem; font-weight: 400; color: var(--cream); }
h2, h3 { font-family: var(--font-heading); }
h1 em { color: var(--gold); }

.eyebrow {
  font: 600 0.72rem / 1.6 var(--font-sans);
  letter-spacing: 0.12em;
  text-transform: uppercase;
  color: var(--muted-foreground);
}

main { display: grid; grid-template-columns: minmax(0, 1fr) 17rem; gap: 1.5rem; align-items: start; }
aside { display: grid; align-content: space-between; align-self: stretch; gap: 1.25rem; }
.ending aside { align-content: start; }

@media (min-width: 40rem) {
  .ending td { height: auto; padding-block: 0.45rem; }
}

@media (max-width: 40rem), (max-aspect-ratio: 6 / 5) {
  .game { width: 100%; align-content: start; padding-inline: 0.75rem; }
  .ending aside { order: -1; }
  main { grid-template-columns: minmax(0, 1fr); gap: 1rem; }
}

@media (prefers-reduced-motion: reduce) {
  * { animation: none !important; }
}
