path { stroke-linecap: round; stroke-linejoin: round; }

.trestle { fill: none; stroke: #c48d46; stroke-width: 6; }
.coil { fill: none; stroke: #d5d9e6; stroke-width: 3.5; }
.plate { fill: var(--gold); }
.twanging { animation: twang 0.45s ease-out; }

.trousers { fill: none; stroke: #1b1424; stroke-width: 8; }
.sleeve { stroke: #3f8fa3; stroke-width: 8; }
.wand { stroke: var(--cream); stroke-width: 3; }
.features { fill: none; stroke: var(--ink); stroke-width: 2.2; }
.arm { transform-origin: 6px -55px; transition: rotate 0.2s; }
.raised { rotate: -32deg; }

.weave { fill: none; stroke: #96632a; stroke-width: 6; stroke-dasharray: 8 13; }
.rim { fill: none; stroke: #e0ae66; stroke-width: 8; }
.tag { fill: var(--cream); stroke: #96632a; stroke-width: 2; }
.count { fill: var(--ink); font: 700 30px var(--font-heading); text-anchor: middle; }
.asked { font-size: 21px; font-weight: 400; }

@keyframes twang {
  20% { translate: 0 -16px; }
  50% { translate: 0 6px; }
  75% { translate: 0 -4px; }
}
