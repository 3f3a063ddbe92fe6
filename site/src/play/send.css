.send, form { display: grid; gap: 0.9rem }

h2 { margin-bottom: 0.3rem }
p { margin: 0; color: var(--faded) }
[role="alert"] { margin-top: -0.5rem; color: #ffb3a6; font-weight: 700 }

.others { display: flex; flex-wrap: wrap; gap: 0.5rem }
.others > * { flex: auto }
