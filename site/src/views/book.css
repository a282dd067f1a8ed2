.book { width: min(58rem, 100% - 1.5rem); max-width: none; }
h2, h3, p { margin: 0; }
h2 { font-size: 1.6rem; font-weight: 400; outline: none; }
h3 { font-size: 1.25rem; font-weight: 400; }

.kinds { display: grid; grid-template-columns: repeat(auto-fit, minmax(min(16rem, 100%), 1fr)); gap: 1.25rem; }
.kind { display: grid; gap: 0.6rem; padding-top: 0.7rem; border-top: 1px solid var(--border); }
