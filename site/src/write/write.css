.write { display: grid; align-items: center; gap: 0.5rem 2rem; padding-bottom: 1rem }

.panel {
  display: grid;
  gap: 0.9rem;
  padding: 1.2rem;
  border: 1px solid var(--edge);
  border-radius: 0.8rem;
  background: var(--panel);

  p { margin: 0 }
}

.others { display: flex; flex-wrap: wrap; gap: 0.5rem }
.others > * { flex: auto; padding-inline: 0.5rem }

@media (min-width: 56rem) {
  .write {
    grid-template-columns: minmax(0, 1fr) clamp(22rem, 30%, 30rem);
    min-height: calc(100dvh - var(--top-bar));
  }

  .board { width: min(100%, (100dvh - 6rem) * 1420 / 900); justify-self: center }
}
