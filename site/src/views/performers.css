.hub { fill: var(--gold); }
text { fill: var(--ink); font: 700 17px var(--font-sans); text-anchor: middle; }
