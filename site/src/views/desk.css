.desk {
  grid-area: desk;
  display: grid;
  grid-template-columns: minmax(0, 21%) minmax(0, 1fr);
  align-items: center;
  gap: 0.9rem;
  padding: 0.75rem 0.9rem;
  border: 1px solid var(--edge);
  border-radius: 12px;
  background: var(--panel);
}

h2, p { margin: 0; }
.question { container-type: inline-size; }
.paper { color: #c5aed0; font-size: 0.72rem; letter-spacing: 0.09em; text-transform: uppercase; }
h2 { font-size: min(1.9rem, 8.2cqw); font-weight: 400; line-height: 1.2; letter-spacing: 0; }
strong { color: var(--gold); font-size: 1.6em; }

/* There's always room for two lines, so that on a phone the stage doesn't move under a finger. */
.speech { min-height: 2lh; font: italic min(1.08rem, 5.6cqw) / 1.25 var(--font-heading); }

.mark { display: flex; align-items: center; justify-content: space-between; gap: 0.4rem; height: 2.5rem; }
.mark, .mark button { font-size: min(0.9rem, 4.8cqw); }
