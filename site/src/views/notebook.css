.notebook { container-type: inline-size; flex: 1; min-height: 0; margin: 0; border: 0; }
.exact { padding: 0.1rem 0.375rem; margin-right: calc(-1 * var(--cell-gap)); border-radius: 1rem; background: var(--gold); }
.cast { display: block; color: var(--silk); font-size: 0.8rem; font-weight: 700; line-height: 1.15; white-space: nowrap; }
.trials { margin: 0; padding: 0.8rem; border-top: 1px solid var(--border); font: italic 1rem var(--font-heading); text-align: center; }
