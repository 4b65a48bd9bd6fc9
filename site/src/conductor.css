.conductor { --cloth: #2f3354; overflow: visible; }

.shadow { opacity: 0.35; }
.skin { fill: #d9a179; }
.nose { fill: #c07f5c; }
.pupil, .shoes { fill: #14101a; }
.cloth { fill: var(--cloth); }
.tails { fill: #1f2139; }
.sash { fill: #b32239; }
.linen { fill: white; }
.bow-tie { stroke: #14101a; stroke-width: 2; stroke-linejoin: round; }
.mane, .moustache { fill: #e6e4ec; }
.sweat { fill: #9edcff; }

.sleeve, .baton, .studs, .brows { fill: none; stroke-linecap: round; }
.sleeve { stroke: var(--cloth); stroke-width: 21; }
.baton { stroke: var(--ivory); stroke-width: 3; }
.studs { stroke: #14101a; stroke-width: 4.5; stroke-dasharray: 0 17; }
.brows { stroke: #f4f2f8; stroke-width: 5; }
.mouth { fill: #4a0d18; stroke: #4a0d18; stroke-width: 2.5; stroke-linecap: round; }

.arm { transform-origin: 98px 162px; transition: rotate 0.3s ease-out; }
.mane { transform-origin: 130px 110px; transition: scale 0.2s; }
.aghast .mane { scale: 1.15 1.4; }
