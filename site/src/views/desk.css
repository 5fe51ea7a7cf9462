.desk {
  container-type: inline-size;
  position: relative;
  grid-area: desk;
  display: grid;
  /* The words are sized by their column, so the owl gives way before they get too small. 199px
     is what they'd have anyway on a phone 320 wide, rounded up from the 198.9 in layouts.tests. */
  grid-template-columns: minmax(0, 21%) minmax(199px, 1fr);
  align-items: center;
  gap: 0.9rem;
  padding: 0.75rem 0.9rem;
  border: 1px solid var(--edge);
  border-radius: 12px;
  background: var(--panel);
}

h2, p { margin: 0; }
.question { container-type: inline-size; }
.paper { color: #c5aed0; font-size: 0.72rem; letter-spacing: 0.09em; text-transform: uppercase; }
h2 { font-size: min(1.9rem, 8.2cqw); font-weight: 400; line-height: 1.2; letter-spacing: 0; }
strong { color: var(--gold); font-size: 1.6em; }

/* This hangs on the owl's perch, and takes no room, so that the stage doesn't move. */
.placard {
  position: absolute;
  grid-area: 1 / 1 / 2 / 2;
  align-self: end;
  justify-self: center;
  padding: 0.1rem 0.35rem;
  border-radius: 4px;
  background: var(--cream);
  color: #8f1b33;
  font: italic 700 clamp(0.78rem, 4.6cqw, 0.9rem) var(--font-heading);
  white-space: nowrap;
}

/* There's always room for two lines, so that on a phone the stage doesn't move under a finger. */
.speech { min-height: 2lh; font: italic min(1.08rem, 5.6cqw) / 1.25 var(--font-heading); }

.mark { display: flex; align-items: center; justify-content: space-between; gap: 0.4rem; height: 2.5rem; }
.mark p { margin-right: auto; line-height: 1.15; }
.mark small { color: #c5aed0; font-size: inherit; line-height: 1.1; text-align: right; }
.mark, .mark button { font-size: min(0.9rem, 4.8cqw); }
