.mended {
  display: flex;
  flex-direction: column;
  gap: 1rem;
  max-height: 100%;
  padding: 1.2rem 1rem 1rem;
  border: 1px solid var(--edge);
  border-radius: 0.8rem;
  background: var(--panel);
}

.verdict {
  text-align: center;

  h2 { color: var(--gold); font-size: 2.1rem; font-weight: 700; outline: none }
  p { margin: 0.3rem 0 0 }
}

.comparison {
  display: grid;
  grid-template-columns: repeat(2, minmax(0, 1fr));
  gap: 0.6rem;
  overflow-y: auto;
}

.onward { display: flex; flex-wrap: wrap; gap: 0.5rem }
.onward > * { flex: auto }
