.tower { position: absolute; inset: auto 0 0; width: 100%; height: 100%; overflow: visible; user-select: none; }

.pole { stroke: var(--brass); stroke-width: 5; opacity: 0.3; }
.rail { stroke: var(--brass); stroke-width: 2.5; }
.base, .saucer { fill: #b58b42; }

.puddle { fill: #d8587c; opacity: 0.6; transition: scale 0.7s ease-out; }
.shine { fill: none; stroke: white; stroke-width: 2; stroke-linecap: round; }

.glass { cursor: pointer; outline: none; touch-action: manipulation; -webkit-tap-highlight-color: transparent; }
.reach { fill: transparent; }
.glass:hover .reach { fill: #ffffff10; }
.glass:focus-visible .reach { stroke: var(--ivory); stroke-width: 2; }

.ripple {
  fill: none;
  stroke: white;
  stroke-width: 2;
  transform-origin: 0 -57px;
  pointer-events: none;
  animation: ripple 0.8s ease-out both;
}

.doomed, .trembling { filter: drop-shadow(0 0 7px white); }
.trembling { animation: tremble 0.09s linear infinite alternate; }

@keyframes ripple { to { opacity: 0; scale: 2; } }
@keyframes tremble { from { rotate: -3deg; } to { rotate: 3deg; } }

@media (prefers-reduced-motion: reduce) {
  .trembling { animation: none; }
}
