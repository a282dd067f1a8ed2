h2, h3, p { margin: 0; }
h2 { font-size: 1.6rem; font-weight: 400; outline: none; }
h3 { font-size: 1.25rem; font-weight: 400; }
svg { width: 100%; border-radius: var(--radius); }
.keys { font-size: 0.85rem; }
.keys span { display: inline-block; margin-right: 0.8rem; }
