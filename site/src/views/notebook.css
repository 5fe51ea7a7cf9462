.notebook { flex: 1; min-height: 0; margin: 0; border: 0; }
.exact { padding: 0.1rem 0.375rem; margin-right: -0.375rem; border-radius: 1rem; background: var(--gold); }
.trials { margin: 0; padding: 0.8rem; border-top: 1px solid var(--border); font: italic 1rem var(--font-heading); text-align: center; }
