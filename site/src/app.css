main { display: grid; grid-template: auto minmax(26rem, 1fr) auto / minmax(0, 1fr); min-height: 100dvh; background: var(--night); }

header { padding: 0.5rem 1.25rem; }
h1 { margin: 0; color: var(--gold); font-size: 1.4rem; }
h1 em { font-size: 0.8em; font-weight: 400; }

footer { width: min(100%, 34rem); margin: auto; padding: 0.75rem; }
