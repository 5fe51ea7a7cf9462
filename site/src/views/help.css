.help { width: min(42rem, 94vw); background: var(--cream); color: var(--ink); }
h2 { font-size: 1.7rem; outline: none; }
p { color: inherit; }
