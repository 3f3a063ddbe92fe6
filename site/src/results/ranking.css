.ranking {
  --background: transparent;
  border: 1px solid var(--edge);
  border-radius: 0.8rem;
  background: var(--panel);
}

.line td { padding-block: 0.6rem; font-variant-numeric: tabular-nums }

.place {
  width: 1%;

  span {
    display: grid;
    place-content: center;
    width: 2rem;
    height: 2rem;
    border: 1px solid var(--edge);
    border-radius: 50%;
    color: var(--faded);
    font: 700 1rem var(--serif);
  }
}

.line:first-of-type .place span { border-color: var(--gold); background: var(--gold); color: #3d2e05 }

/* Names that differ only in their spaces are different friends. */
.line .name { font: italic 700 1.15rem / 1.2 var(--serif); white-space: pre-wrap; overflow-wrap: anywhere }

.finish span { margin-inline-start: 0.3rem; color: var(--faded) }
.finish .retry { padding: 0.05rem 0.45rem; border: 1px dashed var(--faded); border-radius: 1rem; font-size: 0.75rem }

.yours { --row-background: rgb(242 193 78 / 0.14); box-shadow: inset 3px 0 var(--gold) }

.you {
  display: inline-flex;
  align-items: center;
  gap: 0.3rem;
  padding: 0.2rem 0.6rem;
  background: #f3dc92;
  color: #3d2e05;
  font: 700 0.95rem var(--font-sans);
  white-space: nowrap;
  rotate: -3deg;

  svg { width: 1rem; height: 1rem }
}
