polyline { fill: none; stroke-linecap: round; stroke-linejoin: round; }

.forecast { fill: var(--glow, #ffe29a); }

.forecast polyline {
  stroke: var(--glow, #ffe29a);
  stroke-width: 4;
  stroke-dasharray: 0 11;
  animation: march 0.6s linear infinite;
}

.handle { fill: #e9b94933; stroke: var(--gold); stroke-width: 2.5; }
.handle line { opacity: 0.2; }
.wake { stroke: #d9cdfd; stroke-width: 2; opacity: 0.3; }
.spotlit { stroke: #ffb454; stroke-width: 4.5; }

@keyframes march {
  to { stroke-dashoffset: -11; }
}
