.acts { display: grid; grid-template-columns: repeat(auto-fit, minmax(15rem, 1fr)); gap: 1.25rem; }
h3 { margin: 0 0 0.4rem; padding: 0 0.5rem 0.4rem; border-bottom: 1px solid var(--brass); font-size: 1.15rem; }

.entry { display: flex; align-items: center; gap: 0.6rem; width: 100%; padding: 0.55rem 0.5rem; border-radius: 6px; font: 1rem var(--font-heading); }
.entry:hover { background: #ffffff14; }
.entry[aria-current="true"] { background: #e9c26a24; color: var(--gold); }
.title { flex: 1; text-align: start; }
