/*
The page's layouts. Every size of window at which the page changes is in this file, and a later
block overrides an earlier one. A rem is 16 pixels.

  Wide       The stage and its controls are on the left, the desk and the records on the right.
  Stacked    Up to 56rem wide. The desk, the stage, its controls and the records are in one column.
  Sideways   Up to 30rem high, and at least 35.5rem wide. This takes the place of the other two.
             The desk and the controls are beside the stage, and the records are below.

The spells' row, the hats' letters and the notebook go by their own width, in `@container` rules.
If you move a size, move the windows that layouts.tests tries. 840 / 680 is the shape of the stage.
*/

/* Wide */

.page {
  /* The stage is as wide as it can be while its controls stay in the window. 13.15rem is the rest of
     its column: the header's 4, the sliders' 3, the spells' 2.5, two gaps of 0.9, the page's foot of
     0.75, and 1.1 to spare. */
  --stage-width: max(34rem, (100dvh - 13.15rem) * 840 / 680);
  --secondary: var(--edge);
  min-height: 100dvh;
  padding: 0 1.25rem 0.75rem;
  background: radial-gradient(ellipse at 35% 30%, #2d1633, var(--night) 75%);
  color: var(--cream);
}

header, main { max-width: calc(var(--stage-width) + 32rem); margin-inline: auto; }
header { display: flex; flex-wrap: wrap; align-items: center; gap: 0 1rem; min-height: 4rem; }
h1 { margin: 0 auto 0 0; color: var(--gold); font-size: 1.85rem; letter-spacing: 0; }
.tools { display: flex; }

main {
  display: grid;
  grid-template:
    "play desk" auto
    "play records" minmax(0, 1fr)
    / minmax(0, var(--stage-width)) minmax(23rem, 1fr);
  gap: 0.75rem 1.25rem;
}

.play { container-type: inline-size; grid-area: play; display: grid; gap: 0.9rem; align-content: start; }

/* Stacked */

@media (max-width: 56rem) {
  .page { padding-inline: 0.6rem; }
  header, main { max-width: var(--stage-width); }
  h1 { font-size: 1.4rem; line-height: 3rem; }
  main { grid-template: "desk" "play" "records" / minmax(0, 1fr); }
  main :global(.records) { height: 32rem; }

  /* A swipe on the stage throws, so it mustn't fill a short window and leave nowhere to scroll from. */
  main :global(.proscenium) { justify-self: center; width: min(100%, (100dvh - 2.5rem) * 840 / 680); }
}

/* The papers get a row of their own. */
@media (max-width: 46rem) {
  header :global(nav) { order: 1; width: 100%; margin-bottom: 0.6rem; }
  header :global(.paper-button) { flex: 1; }
}

/* Spring and Skip go under the sliders. */
@media (max-width: 34rem) {
  main :global(.controls) { grid-template-columns: 3fr 2fr; }
}

/* Spells can make a sum of six terms, with two digits in three of them. */
@media (width < 24rem) {
  main :global(.sum) { gap: 0 2.5%; font-size: 0.7rem; }
  main :global(.sum b) { font-size: 1.2rem; }
}

/* Sideways, as on a phone that's on its side. The smallest is 568 pixels wide, which is 35.5rem. */

@media (max-height: 30rem) and (min-width: 35.5rem) {
  /* The stage takes the height, but for the header's 3.25rem and 0.5 to spare. */
  .page { --stage-width: min((100dvh - 3.75rem) * 840 / 680, 52vw); padding-inline: 0.6rem; }
  header, main { max-width: calc(var(--stage-width) + 28rem); }
  header { flex-wrap: nowrap; gap: 0.5rem; min-height: 3.25rem; }
  h1 { font-size: min(1.4rem, 3vw); line-height: 1.1; }

  /* There's no height to spare for a second row of the header. */
  header :global(nav) { order: 0; width: auto; margin-bottom: 0; }
  header :global(.paper-button) { flex: initial; }

  /* 16.85rem is the narrowest desk: 199px of words (see desk.css), 13px of padding and border, and
     57px beside the words for the owl, whose placard has to fit there. */
  main {
    grid-template:
      "stage desk" 1fr
      "stage controls" auto
      "stage wand" auto
      "records records" calc(100dvh - 1.5rem)
      / minmax(0, var(--stage-width)) minmax(16.85rem, 1fr);
    gap: 0.35rem 0.75rem;
  }

  .play { container-type: normal; display: contents; }
  main :global(.proscenium) { grid-area: stage; align-self: start; }
  main :global(.desk) { gap: 0.5rem; padding: 0.25rem 0.6rem; }
  main :global(.controls) { grid-area: controls; grid-template-columns: 3fr 2fr; row-gap: 0.25rem; }
  main :global(.controls button) { height: 2.5rem; }
  main :global(.spells) { grid-area: wand; }
  main :global(.records) { height: auto; min-height: 0; }

  /* The narrowest of these give up their margins, so that the stage and the desk needn't shrink. */
  @media (width < 41.5rem) {
    .page { padding-inline: 0.4rem; }
    main { column-gap: 0.5rem; }
    main :global(.desk) { gap: 0.3rem; padding-inline: 0.35rem; }
  }
}
