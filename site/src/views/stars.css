.stars { color: var(--gold); white-space: nowrap; }
