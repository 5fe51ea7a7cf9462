.controls { display: grid; grid-template-columns: 3fr 2fr auto auto; align-items: center; gap: 0.5rem 1rem; }
label { gap: 0.2rem; }
input { width: 100%; min-width: 0; }
b { color: var(--gold); font-variant-numeric: tabular-nums; }
button { height: 3rem; }
button.primary { padding-inline: 1.5rem; background-image: none; font: 700 1.3rem var(--font-heading); }

/* presses.stet says when, and why. */
.held-off input { pointer-events: none; }
