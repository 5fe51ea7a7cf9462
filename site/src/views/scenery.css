.star { fill: #d9cdfd; opacity: 0.14; }
.seam { stroke: #2e1913; opacity: 0.45; }
.swag { fill: #8f1b33; }
.fold { fill: none; stroke: #5e0f22; stroke-width: 4; stroke-linecap: round; }
.braid { fill: none; stroke: var(--gold); stroke-width: 3; }
.tassel { fill: var(--gold); }
