/* The first row is kept clear for the surtitle, which app.css lays over it. */
.stage {
  position: relative;
  display: grid;
  grid-template:
    ". . ." var(--surtitle-room)
    "left center right" minmax(0, 1fr)
    "tally tally tally" 2.75rem
    / min(25%, 42vh) min(44%, 70vh) min(25%, 42vh);
  justify-content: center;
  overflow: clip;
  background:
    radial-gradient(ellipse 42% 85% at 50% 70%, #ffd9a024, transparent),
    repeating-linear-gradient(90deg, #1d0d1c 0, #2b1427 2.2rem, #1d0d1c 4.4rem);
}

.boards {
  position: absolute;
  inset: auto 0 0;
  height: 5rem;
  border-bottom: 3px solid var(--brass);
  background:
    radial-gradient(ellipse 45% 130% at 50% 30%, #ffcf8a30, #0007),
    repeating-linear-gradient(#4f2c1c 0 15px, #331a11 15px 16px);
  box-shadow: 0 -12px 24px #0008;
}

.curtain {
  position: absolute;
  inset: 0 auto 2.5rem 0;
  width: 13%;
  background:
    linear-gradient(transparent 65%, var(--gold) 65% 66.5%, transparent 66.5%),
    linear-gradient(#0006, transparent 35%, #0007),
    repeating-linear-gradient(94deg, #560a19 0, #a51a33 1.1rem, #560a19 2rem);
  clip-path: polygon(0 0, 100% 0, 96% 14%, 86% 29%, 71% 43%, 51% 55%, 26% 65%, 26% 67%, 37% 80%, 43% 100%, 0 100%);
}

.curtain.right { inset: 0 0 2.5rem auto; scale: -1 1; }

.valance {
  position: absolute;
  inset: 0 0 auto;
  height: 2.25rem;
  background: radial-gradient(ellipse 54% 100% at 50% 0, #560a19 25%, #9c1830 50%, #640d1e 68%, #9c1830 88%, var(--gold) 90% 97%, transparent 99%)
    center / 8rem 100%;
  filter: drop-shadow(0 4px 6px #000a);
}

.center { position: relative; grid-area: center; }
.wing { position: relative; pointer-events: none; }
.wing.left { grid-area: left; }
.wing.right { grid-area: right; }
.wing :global(svg) { position: absolute; bottom: -0.5rem; width: 100%; max-height: 100%; }

.tally { z-index: 1; text-shadow: 0 0 3px black; grid-area: tally; place-self: end center; margin: 0 0 0.4rem; color: #e7cfb0; font-size: 0.82rem; }
.tally span { white-space: nowrap; }
