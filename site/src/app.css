.page {
  /* The stage is as wide as it can be while its controls stay in the window. */
  --stage-width: max(34rem, (100dvh - 9.75rem) * 840 / 680);
  --secondary: var(--edge);
  min-height: 100dvh;
  padding: 0 1.25rem 0.75rem;
  background: radial-gradient(ellipse at 35% 30%, #2d1633, var(--night) 75%);
  color: var(--cream);
}

header, main { max-width: calc(var(--stage-width) + 32rem); margin-inline: auto; }
header { display: flex; flex-wrap: wrap; align-items: center; gap: 0 1rem; min-height: 4rem; }
h1 { margin: 0 auto 0 0; color: var(--gold); font-size: 1.85rem; letter-spacing: 0; }
.tools { display: flex; }

main {
  display: grid;
  grid-template:
    "play desk" auto
    "play records" minmax(0, 1fr)
    / minmax(0, var(--stage-width)) minmax(23rem, 1fr);
  gap: 0.75rem 1.25rem;
}

.play { grid-area: play; display: grid; gap: 0.9rem; align-content: start; }

@media (max-width: 56rem) {
  .page { padding-inline: 0.6rem; }
  header, main { max-width: var(--stage-width); }
  h1 { font-size: 1.4rem; line-height: 3rem; }
  main { grid-template: "desk" "play" "records" / minmax(0, 1fr); }
}
