@import "stet/look";

@palette { color: #e9b949; gray: warm }

:root {
  --font-heading: "Iowan Old Style", "Palatino Linotype", Palatino, Georgia, "Liberation Serif", serif;
  --gold: #e9b949;
  --cream: #f8efdb;
  --ink: #35232e;
  --night: #170d1c;
  --panel: #27172f;
  --edge: #4a3252;
}

body { background: var(--night); color: var(--cream); }
h2, h3 { font-family: var(--font-heading); }

/* Whatever is on parchment has dark ink, so its buttons mustn't inherit the page's dark purple. */
.light { --secondary: #e3d0a7; }

/* A family tree is narrowest at the top, so that's where these hide nothing. */
.records .zoomable-buttons { inset: 0.5rem 0.5rem auto auto; }
.records .zoomable-buttons button { background: #ecdcb9; }
.records :is(table, tr, td) { background: none; }
.records th { background: #f1e4c6; }
.records :is(th, td) { padding-inline: 0 var(--cell-gap); }
.records table { --cell-gap: 0.375rem; min-width: 0; table-layout: auto; }

/* The fourth column is the notebook's spells. data_table can give a class to its cells, but not to its heading. */
.records :is(th, td):nth-child(4) { padding-left: 0.375rem; text-align: center; }

/* A heading keeps room for its sort arrow even when that's hidden, and all six must fit a phone. */
@container (width < 26rem) {
  .records table { --cell-gap: 0.125rem; }
  .records th { width: auto; font-size: 0.72rem; }
  .records th button { gap: 0; margin-inline: 0; padding-inline: 0; font-size: inherit; }
}

.honors-list, .sign-list { border-color: var(--edge); background: var(--panel); }

/* A story can be twenty generations deep, so its indents take half the width at most, and lines wrap. */
.story .tree-arrow { width: auto; padding-inline-start: calc(0.375rem + var(--depth) * 2.5cqw); }
.story .tree-label { overflow: visible; line-height: 0.95; white-space: normal; }

/* Each kind of hat keeps its colors wherever it's shown. */
.rule-double { --silk: #6d3fb5; --glow: #cfb0ff; }
.rule-companion { --silk: #17724f; --glow: #84e3b0; }
.rule-swallow { --silk: #b02a35; --glow: #ff9d8f; }
.rule-pair { --silk: #1c62a8; --glow: #8fd0ff; }

@media (prefers-reduced-motion: reduce) {
  * { animation: none !important; transition: none !important; }
}
