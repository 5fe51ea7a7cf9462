.owl { width: 100%; overflow: visible; }
path { stroke-linecap: round; stroke-linejoin: round; }
.head, .wing, .pupil, .lid { transition: rotate 0.3s, translate 0.3s, scale 0.3s; }

.feathers { fill: none; stroke: #b3926a; stroke-width: 2; }
.wing { fill: #52428c; transform-origin: 24px 8px; }
.claws { stroke: #f0a030; stroke-width: 4; }
.gilt { fill: none; stroke: #d9a02c; stroke-width: 2.2; }
.smile { fill: none; stroke: #22141c; stroke-width: 3; }
.lid { fill: #6f5037; transform-origin: 0 -12px; scale: 0.95 0.65; }

.mood-watching .lid { scale: 0.6 0; }
.mood-watching .pupil { translate: -4px 1px; }
.mood-stern .lid { scale: 1 1.05; }
.mood-stern .head { rotate: 9deg; }
.mood-pleased .wing { rotate: -28deg; }
.mood-pleased .head { rotate: -6deg; }
