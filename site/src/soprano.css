.soprano { --skin: #f3c3a0; overflow: visible; }

.shadow { opacity: 0.35; }
.skin { fill: var(--skin); }
.blush { fill: #ee7f78; opacity: 0.5; }
.eye { fill: #3a1d1d; }
.mouth { fill: #4a0d18; stroke: #cf2440; stroke-width: 3; stroke-linejoin: round; }
.hair { fill: #e2a33c; }
.horn, .hand { fill: var(--ivory); }
.steel { fill: #b9c3d4; }
.gown { fill: #17707a; }
.petticoat { fill: #e6cf98; }

.line, .limb, .braid, .trim, .pearls, .fold, .sound { fill: none; stroke-linecap: round; stroke-linejoin: round; }
.line { stroke: #3a1d1d; stroke-width: 2.2; }
.limb { stroke: var(--skin); stroke-width: 21; }
.glove { stroke: var(--ivory); stroke-width: 19; }
.braid { stroke: #e2a33c; stroke-width: 17; stroke-dasharray: 0 12; }
.trim { stroke: var(--gold); stroke-width: 6; }
.pearls { stroke: white; stroke-width: 6; stroke-dasharray: 0 6.4; }
.fold { stroke: #0003; stroke-width: 3; }

.arm { transform-origin: 158px 162px; transition: rotate 0.35s ease-out; }
.head { transform-origin: 122px 136px; transition: rotate 0.25s ease-out; }

.sound { opacity: 0; stroke: var(--note); stroke-width: 2.5; transform-origin: 130px 106px; animation: carry 0.9s linear infinite; }

@keyframes carry { from { opacity: 1; } to { opacity: 0; scale: 4.5; } }

@media (prefers-reduced-motion: reduce) {
  .sound { opacity: 1; animation: none; }
}
