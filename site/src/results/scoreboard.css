.scoreboard {
  display: grid;
  grid-template-columns: minmax(0, 1fr);
  align-items: start;
  gap: 1rem 2rem;
  max-width: 84rem;
  margin-inline: auto;
  padding-block: 0.5rem 3rem;
}

header {
  grid-column: 1 / -1;
  display: flex;
  flex-wrap: wrap;
  align-items: center;
  justify-content: space-between;
  gap: 0.6rem 1rem;

  h1 { overflow-wrap: anywhere; outline: none }
  p { margin: 0.3rem 0 0; color: var(--faded); font-size: 0.8rem; letter-spacing: 0.08em; text-transform: uppercase }
  strong { color: var(--gold) }
}

@media (min-width: 56rem) {
  .scoreboard { grid-template-columns: minmax(0, 1fr) clamp(26rem, 42%, 34rem) }
  .stage { position: sticky; top: 0.5rem }
}
