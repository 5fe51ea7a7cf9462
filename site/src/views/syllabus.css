nav { display: flex; gap: 0.3rem; min-width: 0; }

.paper-button {
  display: grid;
  flex-shrink: 1;
  place-content: center;
  gap: 0;
  width: 3rem;
  min-width: 0;
  height: 2.75rem;
  border: 1px solid var(--edge);
  border-radius: 8px;
  font-size: 0.7rem;
  line-height: 1.1;
  text-align: center;
}

.paper-button:hover { background: var(--edge); }
.paper-button[aria-current="true"] { border-color: var(--gold); background: #5e1a30; }
b { font: 700 1.2rem / 1.1 var(--font-heading); }
.honors { color: var(--gold); font-size: 1.3rem; }
.title { flex: 1; white-space: nowrap; }
