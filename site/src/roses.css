.roses { display: inline-flex; flex: none; gap: 0.1em; }
.rose { display: block; width: 1em; height: 1.5em; }
.missed { opacity: 0.22; filter: grayscale(1); }

.stalk { fill: #4f9a55; stroke: #4f9a55; stroke-width: 1.4; stroke-linecap: round; }
.bloom { fill: #ee3552; }
.petals { fill: none; stroke: #8f0f28; stroke-width: 1.2; stroke-linecap: round; }
