<svg xmlns="http://www.w3.org/2000/svg" viewBox="0 0 32 32">
  <g fill="#f4a3b4" stroke="#fffaf2" stroke-width="2">
    <ellipse cx="12" cy="9" rx="2.5" ry="8"/>
    <ellipse cx="20" cy="9" rx="2.5" ry="8"/>
  </g>
  <path fill="#6d3fb5" d="M2 14h28v4h-6l1 13H7l1-13H2z"/>
  <path fill="#e9b949" d="M8 18h16v3H8z"/>
</svg>
