.rabbit { fill: #fffaf2; stroke: #9d8b96; stroke-width: 0.8; }
.pink { fill: #f4a3b4; stroke: none; }
.eye { fill: #2b1a2a; stroke: none; }
