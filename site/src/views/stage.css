/* The picture and the buttons below it are scrolled into the window together. Their sizes come from
   .game in site/style.css. */
.stage {
  --closer-width: 7rem;
  position: relative;
  container-type: inline-size;
  width: min(100%, var(--widest-picture));
  aspect-ratio: var(--picture-shape);
  border-radius: var(--radius);
  margin: 0 auto var(--below-picture);
  scroll-margin-block: var(--spare) calc(var(--buttons-room) + var(--spare));
  background: linear-gradient(#241d4e, #8a5570 31%, #a96c62 34%, #4a2f4c);
  box-shadow: 0 1.5rem 5rem -1.5rem #e8905a40;
}

/* The buttons go below the picture, where they can't cover a shadow. */
.closer {
  position: absolute;
  inset: calc(100% + var(--buttons-gap)) 0 auto auto;
  width: var(--closer-width);
  min-height: var(--buttons-height);
  padding: 0;
  line-height: 1;
}

.stage :global(.zoomable-buttons) {
  inset: calc(100% + var(--buttons-gap)) calc(var(--closer-width) + 0.5rem) auto auto;
}

.stage :global(.zoomable-frame) { border-radius: var(--radius); }

/* --zoom glides with the picture, so that a ring keeps its thickness on the way. */
@property --zoom { syntax: "<number>"; inherits: true; initial-value: 1; }
.stage :global(.zoomable-picture) { transition-property: scale, translate, --zoom; }

.traveling {
  display: grid;
  place-items: center;
  height: 100%;
  margin: 0;
  font: italic 1.3rem var(--font-heading);
  animation: appear 0.9s infinite alternate-reverse ease-in-out;
}

.vista { aspect-ratio: 5; overflow: hidden; border-radius: var(--radius); }

/* The numbers and rings are part of the picture, which keeps its colors in high contrast. */
.camp { position: relative; width: 100cqw; animation: appear 0.7s; forced-color-adjust: none; }
canvas { display: block; width: 100%; height: auto; }

.marker {
  position: absolute;
  min-width: 0;
  min-height: 0;
  padding: 0;
  border: 0;
  outline: 0;
  background: none;
  opacity: 1;
  cursor: pointer;
}

/* The ring is a shadow, since a border can't be under a pixel thick before it's zoomed. It stands a
   pixel off the button, since that and the canvas are each rounded to whole ones. */
.marker::before {
  --inner: var(--cream);
  --outer: var(--night);
  content: "";
  position: absolute;
  inset: -1px;
  border-radius: 0.75cqw;
  box-shadow: 0 0 0 calc(1.5px / var(--zoom)) var(--inner), 0 0 0 calc(2.5px / var(--zoom)) var(--outer);
  opacity: 0;
  pointer-events: none;
}

@property --digit-size { syntax: "<length>"; inherits: false; initial-value: 0px; }

/* This has to stay within Body.label at any size. A browser may enlarge small type, so it's set large
   and scaled down. tan(atan2(a, b)) divides one length by another. */
.marker span {
  --digit-size: 1.2cqw;
  position: absolute;
  bottom: calc(100% + 0.2cqw);
  left: 50%;
  translate: -50%;
  scale: tan(atan2(var(--digit-size), 100px));
  transform-origin: bottom;
  width: 1.6em;
  border-radius: 50%;
  font: 600 100px / 1.6 var(--font-sans);
  text-align: center;
  color: var(--cream);
  background: #2a1c40b8; /* Dark enough to read the number even over white. */
}

.marker:disabled { pointer-events: none; }
.marker:hover::before { opacity: 0.5; }
.marker:is([aria-pressed="true"], :focus-visible)::before { opacity: 1; }
.marker:focus-visible::before { --inner: var(--night); --outer: var(--cream); }
.marker:is([aria-pressed="true"], .accused) span { color: var(--night); background: var(--cream); }
.marker.liar span { color: var(--night); background: var(--lie); }

@keyframes appear { from { opacity: 0.3; } }
