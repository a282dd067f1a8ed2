.outcome { color: var(--gold); font-weight: 600; }
.outcome.escaped { color: var(--lie); }

.farewell { display: grid; gap: 0.7rem; }
h2, p { margin: 0; }
h2 { font-size: 1.7rem; font-weight: 400; outline: none; }
.primary { min-height: 2.6rem; }
