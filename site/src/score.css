.score { display: grid; justify-items: center; margin: 0; }
svg { max-width: 95%; height: 4.25rem; }
figcaption { margin: 0; color: var(--faded); font: 1.05rem var(--font-heading); white-space: nowrap; }
b { color: var(--ivory); }

.rule { stroke: #7d6560; }
.bar, .clef { fill: none; stroke: var(--gold); stroke-width: 2; stroke-linecap: round; }
.unsung { fill: var(--night); stroke: var(--faded); stroke-dasharray: 2 2; }
.notehead { fill: var(--note); stroke: var(--note); stroke-width: 1.5; }
