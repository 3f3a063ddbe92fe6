.mailbag { display: grid; gap: 0.8rem; max-width: 72rem; margin-inline: auto; padding-block: 0.5rem 3rem }

h2 { margin-top: 1.5rem }
p { margin: 0; color: var(--faded) }

ul {
  display: grid;
  grid-template-columns: repeat(auto-fill, minmax(min(18rem, 100%), 1fr));
  gap: 1rem;
  margin: 0;
  padding: 0;
  list-style: none;
  outline: none;
}

li { position: relative; display: grid; margin: 0 }
li > button { position: absolute; right: 0.7rem; bottom: 0.7rem }
.older { justify-self: center }

a:not(.stamp) {
  display: grid;
  align-content: start;
  gap: 0.15rem;
  padding: 0.6rem 0.9rem 0.8rem;
  border: 1px solid var(--edge);
  border-radius: 0.8rem;
  background: var(--panel);
  color: inherit;
  text-decoration: none;
  transition: border-color 0.15s;

  &:hover { border-color: var(--cream) }
}

.stamp { --panel: var(--card); --edge: var(--gold); position: absolute; top: 0.5rem; right: 0.5rem }

.thumbnail { aspect-ratio: 1420 / 860 }
strong { font: italic 700 1.2rem var(--serif); overflow-wrap: anywhere }
small, .standing { color: var(--faded); font-size: 0.85rem }
.mended { color: var(--gold); font-weight: 700 }
