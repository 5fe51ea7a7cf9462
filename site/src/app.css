.page {
  /* The stage is as wide as it can be while its controls stay in the window. */
  --stage-width: max(34rem, (100dvh - 13.15rem) * 840 / 680);
  --secondary: var(--edge);
  min-height: 100dvh;
  padding: 0 1.25rem 0.75rem;
  background: radial-gradient(ellipse at 35% 30%, #2d1633, var(--night) 75%);
  color: var(--cream);
}

header, main { max-width: calc(var(--stage-width) + 32rem); margin-inline: auto; }
header { display: flex; flex-wrap: wrap; align-items: center; gap: 0 1rem; min-height: 4rem; }
h1 { margin: 0 auto 0 0; color: var(--gold); font-size: 1.85rem; letter-spacing: 0; }
.tools { display: flex; }

main {
  display: grid;
  grid-template:
    "play desk" auto
    "play records" minmax(0, 1fr)
    / minmax(0, var(--stage-width)) minmax(23rem, 1fr);
  gap: 0.75rem 1.25rem;
}

.play { container-type: inline-size; grid-area: play; display: grid; gap: 0.9rem; align-content: start; }

@media (max-width: 56rem) {
  .page { padding-inline: 0.6rem; }
  header, main { max-width: var(--stage-width); }
  h1 { font-size: 1.4rem; line-height: 3rem; }
  main { grid-template: "desk" "play" "records" / minmax(0, 1fr); }

  /* A swipe on the stage throws, so it mustn't fill a short window and leave nowhere to scroll from. */
  main :global(.proscenium) { justify-self: center; width: min(100%, (100dvh - 2.5rem) * 840 / 680); }
}

/* On a phone that's on its side, the stage takes the height, and the controls go beside it if they fit. */
@media (max-height: 30rem) and (min-width: 35.5rem) {
  .page { --stage-width: min((100dvh - 3.75rem) * 840 / 680, 52vw); padding-inline: 0.6rem; }
  header, main { max-width: calc(var(--stage-width) + 28rem); }
  header { flex-wrap: nowrap; gap: 0.5rem; min-height: 3.25rem; }
  h1 { font-size: min(1.4rem, 3vw); line-height: 1.1; }

  main {
    grid-template:
      "stage desk" 1fr
      "stage controls" auto
      "stage wand" auto
      "records records" calc(100dvh - 1.5rem)
      / minmax(0, var(--stage-width)) minmax(16.85rem, 1fr);
    gap: 0.35rem 0.75rem;
  }

  .play { container-type: normal; display: contents; }
  main :global(.proscenium) { grid-area: stage; align-self: start; }
  main :global(.desk) { gap: 0.5rem; padding: 0.25rem 0.6rem; }
  main :global(.controls) { grid-area: controls; grid-template-columns: 3fr 2fr; row-gap: 0.25rem; }
  main :global(.controls button) { height: 2.5rem; }
  main :global(.spells) { grid-area: wand; }
  main :global(.records) { height: auto; min-height: 0; }
}

/* The narrowest of those give up their margins, so that the stage and the desk needn't shrink. */
@media (max-height: 30rem) and (35.5rem <= width < 41.5rem) {
  .page { padding-inline: 0.4rem; }
  main { column-gap: 0.5rem; }
  main :global(.desk) { gap: 0.3rem; padding-inline: 0.35rem; }
}
