.family { display: block; width: 100cqw; height: 100cqh; }
text { fill: var(--ink); font: 700 16px var(--font-sans); text-anchor: middle; }

.tie, .drop, .match { fill: none; stroke: #9c8162; stroke-width: 1.6; stroke-linejoin: round; stroke-linecap: round; }
.drop { stroke-dasharray: 1 5; }
.match { stroke: #3b86cf; stroke-dasharray: 5 4; }
.troupe-tag { fill: #ecdcb9; stroke: #9c8162; }
.lit .tie, .lit .drop { stroke: #d2691e; stroke-width: 3; }
.lit .troupe-tag { fill: #ffd166; stroke: #d2691e; }

.small-hat { fill: var(--silk); stroke: var(--silk); stroke-width: 2; stroke-linejoin: round; }
.sign { fill: #fff; font-size: 14px; }
.fate { font: italic 13px var(--font-heading); }
.wicker { fill: #e0ae66; stroke: #96632a; stroke-width: 2; }
.landed { font-size: 18px; }
