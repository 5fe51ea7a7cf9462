.spells {
  display: grid;
  grid-template: "advice lift" 2rem "hats hats" 2.5rem / minmax(0, 1fr) auto;
  align-items: center;
  gap: 0.3rem 0.5rem;
}

.advice { grid-area: advice; margin: 0; font-size: 0.8rem; line-height: 1.15; }
.advice b { color: var(--gold); font: 700 1.25em / 1 var(--font-heading); }
.refusal { color: #ffb4a8; font-weight: 700; }
.lift { grid-area: lift; }
.hats { grid-area: hats; display: flex; gap: 3px; }

.hat-button {
  position: relative;
  display: grid;
  flex: 1;
  place-content: center;
  gap: 0;
  min-width: 0;
  height: 2.5rem;
  border: 1px solid var(--glow);
  border-radius: 8px;
  background: var(--silk);
  color: #fff;
  font-size: 0.78rem;
  line-height: 1.15;
  text-align: center;
}

.hat-button b { font-size: 0.95rem; }
.hat-button:hover:enabled { filter: brightness(1.2); }
.hat-button:disabled { opacity: 0.45; }
.hat-button:has(.spell-mark) { border-color: var(--gold); box-shadow: inset 0 0 0 1px var(--gold); }
.spell-mark { position: absolute; top: -0.4rem; right: -0.25rem; display: flex; color: var(--night); font-size: 1rem; }
.spell-mark :global(svg) { fill: var(--gold); stroke-width: 1; }
.chip-sign { width: 2.4rem; border-radius: 4px; background: var(--silk); color: #fff; text-align: center; }

@container (width >= 34rem) {
  .spells { grid-template: "advice hats lift" 2.5rem / 12rem minmax(0, 1fr) auto; }
}
