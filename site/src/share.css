.copied { min-height: 1.5em; margin: 0; color: var(--gold); text-align: center }
