.cards {
  display: grid;
  grid-template-columns: repeat(2, minmax(0, 1fr));
  gap: 0.6rem;
}

.move {
  position: relative;
  display: grid;
  gap: 0.2rem;
  align-content: start;
  padding: 0.4rem;
  border: 1px solid var(--edge);
  border-radius: 0.8rem;
  background: var(--panel);
  color: var(--cream);
  text-align: center;
  cursor: pointer;
  transition: border-color 0.15s, background-color 0.15s;

  &.hinted { border-color: var(--gold); box-shadow: 0 0 0 2px var(--gold), 0 0 1.4rem -0.2rem var(--gold) }
  &[aria-disabled="true"] { cursor: not-allowed; opacity: 0.55 }
}

@media (hover: hover) {
  .move:hover:not([aria-disabled="true"]) { border-color: var(--cream); background: rgb(255 246 223 / 0.08) }
}

.key { display: none; position: absolute; top: 0.4rem; right: 0.5rem }

.preview { aspect-ratio: 1420 / 810 }

.caption {
  display: grid;
  gap: 0.15rem;
  white-space: normal;

  strong { font: italic 700 1.15rem / 1.15 var(--serif) }
  small { color: var(--faded); font-size: 0.78rem; line-height: 1.25 }
}

@media (min-width: 56rem), (min-width: 44rem) and (orientation: landscape) {
  .cards { grid-template: repeat(4, minmax(0, 1fr)) / minmax(0, 1fr); height: 100% }

  .move {
    display: flex;
    align-items: center;
    justify-content: start;
    gap: 0.7rem;
    text-align: start;
  }

  .key { display: block }
  .preview { flex: none; width: min(64%, (var(--height) / 4 - 1.8rem) * 1420 / 810) }
}
