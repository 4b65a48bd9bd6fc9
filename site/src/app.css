main {
  display: grid;
  grid-template: auto minmax(23rem, 1fr) auto / minmax(0, 1fr);
  min-height: 100dvh;
  background: var(--night);
}

header { display: grid; grid-template-columns: 1fr auto 1fr; align-items: center; padding: 0.4rem 1rem; }
h1 { margin: 0; color: var(--gold); font-size: 1.4rem; }
h1 em { font-size: 0.8em; font-weight: 400; }
h2 { display: flex; flex-wrap: wrap; align-items: baseline; gap: 0 0.7rem; margin: 0; font-size: 1.25rem; }
h2 small { color: var(--faded); font-size: 0.9rem; font-weight: 400; }
nav { display: flex; justify-content: end; }

/* The surtitle lies over the stage, in the room that's kept for it (screens.css). */
main > :global(.stage), .news { grid-area: 2 / 1; }
.news { z-index: 1; place-self: start center; padding: var(--surtitle-top) 0.5rem 0; }

footer {
  display: grid;
  grid-template-columns: 1fr minmax(0, 32rem) 1fr;
  align-items: center;
  gap: 0.75rem 1rem;
  padding: 0.6rem 0.75rem 0.9rem;
}

.moves { display: grid; grid-template-columns: repeat(3, auto); justify-content: center; gap: 0.15rem 0.4rem; }
/* The price takes its width from the buttons, so that they stay put when its words change. */
.moves small { grid-column: 1 / -1; contain: inline-size; color: var(--faded); font-size: 0.75rem; line-height: 1.2; text-align: center; white-space: nowrap; }
.moves button { flex-direction: column; gap: 0.2rem; min-width: 4.5rem; height: auto; padding: 0.6rem 0.5rem; }
.moves button:not(.primary) { background: #ffffff17; }
.moves button:not(.primary):enabled:hover { background: #ffffff2b; }
