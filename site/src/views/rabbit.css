.rabbit { fill: #fffaf2; stroke: #9d8b96; stroke-width: 0.8; }
.pink { fill: #f4a3b4; stroke: none; }
.eye { fill: #2b1a2a; stroke: none; }
.face { animation: pop-up 0.3s ease-out; }

@keyframes pop-up {
  from { translate: 0 10px; }
  60% { translate: 0 -8px; }
}
