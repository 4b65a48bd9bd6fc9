.splash, .routes, .retuning { pointer-events: none; }

.route { fill: none; stroke: var(--note); stroke-width: 4; stroke-dasharray: 0 8; stroke-linecap: round; }

/* The streams are timed to land at show.stet's pour_time. */
.stream {
  fill: none;
  stroke: var(--note);
  stroke-dasharray: 0.8 2;
  stroke-linecap: round;
  animation: pour 0.85s ease-in both;
}

.stream.overflow { animation-delay: 0.35s; animation-duration: 0.5s; }

.retuning rect { fill: var(--night); stroke: var(--note); }
.retuning text { fill: white; font-size: 16px; font-weight: 700; text-anchor: middle; }
.retuning tspan { fill: var(--note); }

.fatal rect { fill: #b3121f; stroke: white; stroke-width: 2.5; }
.fatal tspan { fill: white; }
.sign { fill: #ffe14d; stroke: #ffe14d; stroke-width: 2; stroke-linejoin: round; }
.exclamation { stroke: var(--night); stroke-width: 2.6; stroke-linecap: round; }

.flash { fill: var(--note); animation: flash 0.35s ease-out both; }
.shard { fill: #eaf2ff; animation: fly 1s both; }
.shard.wet { fill: var(--note); }

@keyframes pour { from { stroke-dashoffset: 0.85; } to { stroke-dashoffset: -1.05; } }
@keyframes flash { from { opacity: 0.7; scale: 0.5; } to { opacity: 0; scale: 1.5; } }

@keyframes fly {
  0% { animation-timing-function: cubic-bezier(0.1, 0.8, 0.5, 1); }
  40% { opacity: 1; translate: var(--x) var(--y); animation-timing-function: ease-in; }
  100% { opacity: 0; translate: calc(var(--x) * 1.3) calc(var(--y) + 130px); rotate: var(--spin); }
}

@media (prefers-reduced-motion: reduce) {
  .shard, .flash { display: none; }
}
