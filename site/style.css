@import "stet/look";

@palette { color: #8a6bd0 }

:root {
  --night: #17122b;
  --cream: #fff3dc;
  --gold: #ffcd7d;
  --lie: #6ff0ff;
  --changed: #7dff3a;
  --radius: 10px;
  --font-size: 15px;
  --font-heading: "Iowan Old Style", "Palatino Linotype", Palatino, Georgia, serif;
}

/* The page is always dark, and these tint the look to match the twilight. */
:root:has(.dark) {
  --background: var(--night);
  --card: #211a3c;
  --popover: #211a3c;
  --muted: #2a2248;
  --secondary: #2a2248;
  --accent: #332a56;
  --border: #372e58;
  --muted-foreground: #b7acd0;
  --primary: var(--gold);
  --primary-hover: #ffe2b0;
  --primary-foreground: var(--night);
}

/* The picture's size is worked out here. It fills its column, but is no wider than --widest-picture. */
.game {
  --picture-shape: 1.6;
  --top-edge: 0.8rem;
  --edge: 1.25rem;
  --header-room: 2.35rem; /* One row of the header, with a little to spare. */
  --header-gap: 0.8rem;
  --panel-width: 17rem;
  --panel-gap: 1.5rem;

  /* The picture's buttons hang below it, in a margin that's a little deeper than they are. */
  --buttons-gap: 0.5rem;
  --buttons-height: 2rem;
  --buttons-room: calc(var(--buttons-gap) + var(--buttons-height));
  --below-picture: calc(var(--buttons-room) + 0.1rem);

  /* The game is as wide as it can be while the header, the picture and its buttons all fit the
     window's height, but doesn't shrink below 56rem for that. */
  --above-and-below: calc(var(--top-edge) + var(--header-room) + var(--header-gap) + var(--below-picture) + var(--edge));
  --beside: calc(2 * var(--edge) + var(--panel-gap) + var(--panel-width));
  width: min(100%, max(56rem, (100dvh - var(--above-and-below)) * var(--picture-shape) + var(--beside)));

  /* In a shorter window the page scrolls, and just the picture and its buttons have to fit. A page
     scrolls by whole pixels, so they keep half of one to spare at each end. */
  --spare: 0.5px;
  --widest-picture: calc((100svh - var(--buttons-room) - 2 * var(--spare)) * var(--picture-shape));

  display: grid;
  grid-template-columns: minmax(0, 1fr);
  align-content: center;
  gap: var(--header-gap);
  min-height: 100dvh;
  margin: auto;
  padding: var(--top-edge) var(--edge) var(--edge);
}

.game > header {
  display: flex;
  flex-wrap: wrap;
  align-items: center;
  justify-content: space-between;
  gap: 0.25rem 1rem;
}

h1 { margin: 0 auto 0 0; font-size: 1.9rem; font-weight: 400; color: var(--cream); }
h2, h3 { font-family: var(--font-heading); }
h1 em { color: var(--gold); }

.eyebrow {
  font: 600 0.72rem / 1.6 var(--font-sans);
  letter-spacing: 0.12em;
  text-transform: uppercase;
  color: var(--muted-foreground);
}

main {
  display: grid;
  grid-template-columns: minmax(0, 1fr) var(--panel-width);
  gap: var(--panel-gap);
  align-items: start;
}

aside { display: grid; align-content: space-between; align-self: stretch; gap: 1.25rem; }
.ending aside { align-content: start; }

@media (min-width: 40rem) {
  .ending td { height: auto; padding-block: 0.45rem; }
}

@media (max-width: 40rem), (max-aspect-ratio: 6 / 5) {
  .game { width: 100%; align-content: start; padding-inline: 0.75rem; }
  .ending aside { order: -1; }
  main { grid-template-columns: minmax(0, 1fr); gap: 1rem; }
}

@media (prefers-reduced-motion: reduce) {
  * { animation: none !important; }
}
