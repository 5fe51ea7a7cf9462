.help { width: min(42rem, 94vw); background: var(--cream); color: var(--ink); }
h2 { font-size: 1.7rem; outline: none; }
p { margin-block: 0.8rem; color: inherit; }
.keys { display: grid; grid-template-columns: repeat(auto-fit, minmax(min(17rem, 100%), 1fr)); column-gap: 2rem; }
