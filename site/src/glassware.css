.stem { fill: #cfd6e6; opacity: 0.7; }
.backing { fill: #3d2c3d; }
.bowl { fill: #ffffff0d; stroke: #e6ecfa; stroke-width: 1.6; stroke-linejoin: round; }
.glint { fill: none; stroke: white; stroke-width: 2.2; stroke-linecap: round; opacity: 0.55; }

.inside-flute { clip-path: url(#bowl-flute); }
.inside-cocktail { clip-path: url(#bowl-cocktail); }
.inside-goblet { clip-path: url(#bowl-goblet); }

.drink { fill: var(--note); transition: translate 0.3s ease-out, fill 0.3s; }
.surface { fill: white; opacity: 0.45; }
.mark { stroke: #ffffff30; stroke-width: 1; }
.mark.wet { stroke: #00000059; }

.tag { fill: var(--note); stroke: var(--night); stroke-width: 1.5; }
text { fill: var(--night); font-size: 19px; font-weight: 800; text-anchor: middle; }
tspan { font-size: 14px; }

.halo { fill: var(--gold); opacity: 0.3; filter: blur(9px); }
.bow-tie { fill: white; stroke: var(--night); stroke-width: 1.5; stroke-linejoin: round; }
.conductors .bowl { stroke: var(--gold); stroke-width: 3.5; }
.conductors .stem { fill: var(--gold); opacity: 1; }
