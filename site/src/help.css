.pages { display: grid; grid-template-columns: repeat(auto-fit, minmax(16rem, 1fr)); gap: 1.5rem 2.5rem; }

ul { display: grid; align-content: start; gap: 0.9rem; margin: 0; padding: 0; list-style: none; font: 1.1rem / 1.35 var(--font-heading); }
b { color: var(--gold); }

.scale { display: grid; grid-template-columns: repeat(6, 1fr); }
.scale button { height: auto; padding: 0; }
.scale svg { width: 100%; height: auto; }
