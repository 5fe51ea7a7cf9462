.diploma {
  width: min(36rem, 94vw);
  padding: 2.6rem min(3rem, 8vw);
  outline: 5px double #a87c34;
  outline-offset: -16px;
  background: var(--cream);
  color: var(--ink);
  text-align: center;
}

h2 { margin: 0.4rem 0; font-size: min(2.8rem, 9vw); }
svg { width: 100%; }
.college { font-size: 0.75rem; letter-spacing: 0.14em; text-transform: uppercase; }
.citation { font: italic 1.25rem / 1.4 var(--font-heading); }

.seal {
  display: grid;
  place-content: center;
  width: 6.2rem;
  height: 6.2rem;
  margin-inline: auto;
  border-radius: 50%;
  outline: 2px dotted var(--gold);
  outline-offset: -7px;
  background: #8f1b33;
  color: var(--cream);
  font-size: 0.75rem;
  rotate: -8deg;
}

.seal b { font: 700 2.1rem / 1 var(--font-heading); }
.choices { display: flex; justify-content: center; gap: 0.6rem; font-size: 0.9rem; }
