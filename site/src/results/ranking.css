.ranking {
  position: relative;
  border: 1px solid var(--border);
  border-radius: 0.8rem;
  background: var(--panel);
  overflow: auto;

  table, tbody { display: block; margin: 0; font-variant-numeric: normal }

  /* Each cell says what it is, so the headings are only for a screen reader. */
  thead { position: absolute; width: 1px; height: 1px; overflow: hidden; clip-path: inset(50%) }
}

.nobody {
  display: grid;
  justify-items: center;
  gap: 0.875rem;
  padding: 4rem 1rem;
  text-align: center;
  text-wrap: balance;

  :global(svg) { width: 2.75rem; height: 2.75rem; padding: 0.6875rem; border-radius: 50%; background: var(--secondary); color: var(--faded) }
  strong { color: var(--foreground); font-size: 1rem }
}

.line {
  display: grid;
  grid-template: "place name buttons" "place finish buttons" / auto minmax(0, 1fr) auto;
  align-items: center;
  gap: 0.15rem 0.7rem;
  padding: 0.65rem 0.7rem;

  & + & { border-top: 1px solid var(--border) }
  &.watched { background: rgb(255 246 223 / 0.1) }
  &.yours { background: rgb(242 193 78 / 0.14); box-shadow: inset 3px 0 var(--gold) }

  td { height: auto; padding: 0; border: 0 }
}

.place {
  grid-area: place;

  span {
    display: grid;
    place-content: center;
    width: 2rem;
    height: 2rem;
    border: 1px solid var(--border);
    border-radius: 50%;
    color: var(--faded);
    font: 700 1rem var(--serif);
  }
}

.line:first-of-type .place span { border-color: var(--gold); background: var(--gold); color: #3d2e05 }

/* Names that differ only in their spaces are different friends. */
.line .name { grid-area: name; font: italic 700 1.15rem / 1.2 var(--serif); white-space: pre-wrap; overflow-wrap: anywhere }

.finish {
  grid-area: finish;
  display: flex;
  flex-wrap: wrap;
  align-items: baseline;
  column-gap: 0.6rem;

  span { color: var(--faded) }
}

.retry { padding: 0 0.45rem; border: 1px dashed var(--faded); border-radius: 1rem; font-size: 0.75rem }
.buttons { grid-area: buttons; display: grid; grid-template-columns: auto minmax(2rem, auto); gap: 0.35rem }

.you {
  display: inline-flex;
  align-items: center;
  gap: 0.3rem;
  padding: 0.2rem 0.6rem;
  background: #f3dc92;
  color: #3d2e05;
  font: 700 0.95rem var(--font-sans);
  white-space: nowrap;
  rotate: -3deg;

  svg { width: 1rem; height: 1rem }
}
