.halo {
  fill: var(--glow);
  fill-opacity: 0.09;
  stroke: var(--glow);
  stroke-opacity: 0.35;
  transition: opacity 0.4s, fill-opacity 0.2s;
}

.body { transform-origin: 0 -22px; transition: scale 0.35s, opacity 0.35s; }
.crown, .brim { fill: var(--silk); stroke: var(--glow); stroke-width: 1.2; }
.sheen { fill: #fff; opacity: 0.16; }
.band { fill: var(--glow); }
.opening { fill: #0c0714; }
.teeth { fill: #fffaf2; }
.sign { fill: #fff; font: 700 24px var(--font-sans); text-anchor: middle; transition: opacity 0.35s; }
.rule-pair .sign { font-size: 19px; }
.pip { fill: none; stroke: var(--glow); stroke-width: 1.5; opacity: 0.5; }
.pip.lit { fill: var(--glow); opacity: 1; }
.plaque { fill: var(--cream); }
.spell { fill: var(--gold); stroke: var(--cream); stroke-width: 1.5; stroke-linejoin: round; }
.letter { fill: var(--ink); font: 700 23px var(--font-sans); text-anchor: middle; }

/* On a phone the stage is drawn at a third of its size. */
@container (width < 32rem) {
  .plaque { scale: 1.5; }
}

@container (width < 18rem) {
  .plaque { scale: 1.6; }
}

.busy .halo { fill-opacity: 0.4; }
.busy .body { animation: gulp 0.36s ease-in-out infinite; }

/* A hat that's used up folds flat, like an opera hat. */
.spent .halo { opacity: 0; }
.spent .body { scale: 1 0.4; opacity: 0.45; }
.spent .sign { opacity: 0.45; }

@keyframes gulp {
  35% { scale: 1.2 0.85; }
  75% { scale: 0.9 1.15; }
}
