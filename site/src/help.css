.help { width: min(40rem, 100vw - 1.5rem); max-width: none }

h2 { outline: none }
p, ul { margin: 0 0 0.8rem; color: inherit; line-height: 1.5 }
b { color: var(--gold) }

.keys { display: block; columns: 3; column-gap: 2rem; font-size: 0.85rem }
