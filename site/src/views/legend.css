ul { display: grid; gap: 0.4rem; margin: 0; padding: 0; }
li { display: grid; grid-template-columns: 3.1rem 1fr; align-items: center; gap: 0.8rem; margin: 0; line-height: 1.35; }
.pips { color: #6d3fb5; font-size: 1.2rem; text-align: center; white-space: nowrap; }
