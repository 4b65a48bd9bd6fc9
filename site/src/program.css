.acts { display: grid; grid-template-columns: repeat(auto-fit, minmax(15rem, 1fr)); gap: 1.25rem; }
h3 { margin: 0 0 0.4rem; padding: 0 0.5rem 0.4rem; border-bottom: 1px solid var(--brass); font-size: 1.15rem; }

.entry { display: flex; align-items: center; gap: 0.6rem; width: 100%; padding: 0.55rem 0.5rem; border-radius: 6px; font: 1rem var(--font-heading); }
/* When the Program scrolls to an entry, it leaves some room past it. */
.entry { scroll-margin-block: 1.5rem; }
.entry:hover { background: #ffffff14; }
.entry[aria-current="true"] { background: #e9c26a24; color: var(--gold); }
.title { flex: 1; text-align: start; }

.parts :global([role="tablist"]) { display: grid; grid-template-columns: repeat(4, 1fr); gap: 0; }
.parts :global([role="tab"]) { justify-content: center; height: auto; padding: 0.4rem 0; }
.part { display: grid; justify-items: center; font: 1.05rem var(--font-heading); }
.part small { font: 0.8rem var(--font-sans); }

/* The dialog is centered, so its tabs would jump if the scenes took less room than a tour. */
.parts :global([role="tabpanel"]) { min-height: 25rem; padding-top: 0.9rem; }

.nights { display: grid; grid-template-columns: repeat(5, minmax(0, 1fr)); gap: 3px; }
.nights .entry { justify-content: space-between; padding: 0.25rem 0.7rem; }
.nights .entry:not(:hover, [aria-current="true"]) { background: #ffffff08; }
