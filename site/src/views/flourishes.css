text { text-anchor: middle; }

.caption {
  fill: var(--glow);
  stroke: #130e29;
  stroke-width: 5;
  paint-order: stroke;
  font: 700 24px var(--font-sans);
  animation: rise 0.25s ease-out;
}

.sparks {
  fill: none;
  stroke: var(--glow);
  stroke-width: 10;
  stroke-dasharray: 2 22;
  opacity: 0;
  animation: spark 0.5s ease-out;
}

.confetti { fill: var(--glow); opacity: 0; animation: burst 1.8s cubic-bezier(0.1, 0.7, 0.3, 1); }
.banner { animation: lower 0.6s cubic-bezier(0.3, 1.6, 0.5, 1); }
.banner path { fill: var(--cream); stroke: var(--gold); stroke-width: 4; }
.banner text { fill: #8f1b33; font: italic 700 40px var(--font-heading); }

@keyframes rise {
  from { opacity: 0; translate: 0 16px; }
}

@keyframes spark {
  from { opacity: 1; }
  to { scale: 1.6; }
}

@keyframes burst {
  from, 75% { opacity: 1; }
  to { translate: 0 -460px; rotate: 270deg; }
}

@keyframes lower {
  from { translate: 0 -90px; }
}
