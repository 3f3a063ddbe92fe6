section { display: grid; grid-template-columns: minmax(0, 1fr); gap: 0.5rem; outline: none }

/* The board leaves room for the buttons and the list of moves. */
.board { width: min(100%, max(100dvh - 23rem, 13rem) * 1420 / 900); justify-self: center }

.message { margin: 0; text-align: center; line-height: 1.4; overflow-wrap: anywhere }
.tools { display: flex; flex-wrap: wrap; justify-content: center; gap: 0.5rem }

.moves {
  position: relative;
  max-height: 9rem;
  padding: 0.7rem 0.6rem 0.4rem;
  border: 1px solid var(--edge);
  border-radius: 0.8rem;
  background: var(--panel);
  overflow-wrap: anywhere;
  overflow-y: auto;

  :global(ol) { display: grid; grid-template-columns: repeat(auto-fill, minmax(9.5rem, 1fr)); column-gap: 0.6rem }
}
