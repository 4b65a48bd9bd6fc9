main {
  display: grid;
  grid-template: auto minmax(26rem, 1fr) auto / minmax(0, 1fr);
  min-height: 100dvh;
  background: var(--night);
}

header { padding: 0.5rem 1.25rem; }
h1 { margin: 0; color: var(--gold); font-size: 1.4rem; }
h1 em { font-size: 0.8em; font-weight: 400; }

footer {
  display: grid;
  grid-template-columns: 1fr minmax(0, 32rem) 1fr;
  align-items: center;
  gap: 0.75rem 1rem;
  padding: 0.6rem 0.75rem 0.9rem;
}

.moves { display: flex; justify-content: center; gap: 0.4rem; }
.moves button { flex-direction: column; gap: 0.2rem; min-width: 4.5rem; height: auto; padding: 0.6rem 0.5rem; }

@media (max-width: 900px) {
  footer { grid-template-columns: 1fr auto; column-gap: 0.25rem; padding: 0.5rem; }
  footer :global(.keyboard) { grid-area: 1 / 1 / 2 / 3; }
  .moves button { min-width: 3.25rem; padding: 0.4rem; font-size: 0.8rem; }
}
