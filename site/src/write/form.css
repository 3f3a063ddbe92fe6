form { display: grid; gap: 0.9rem; max-width: none }

button { width: 100% }
textarea { min-height: 6rem; max-height: 11rem; font: italic 1.15rem / 1.35 var(--serif) }

#note-help { margin-top: -0.6rem; color: var(--faded); text-align: end }
[role="alert"] { color: #ffb3a6; font-weight: 700 }

fieldset {
  display: grid;
  grid-template-columns: repeat(4, minmax(0, 1fr));
  gap: 0.4rem;
  margin: 0;
  padding: 0;
  border: 0;
}

legend { margin-bottom: 0.35rem; padding: 0; font-size: inherit; font-weight: 500 }

.choice {
  position: relative;
  display: flex;
  flex-direction: column;
  align-items: center;
  gap: 0.2rem;
  padding: 0.4rem;
  border: 1px solid var(--edge);
  border-radius: 0.5rem;
  font-size: 0.8rem;

  /* The radio button is unseen, and covers its whole tile. */
  input { position: absolute; inset: 0; width: 100%; height: 100%; margin: 0; opacity: 0; cursor: pointer }
  strong { font: 700 1.3rem / 1.1 var(--serif) }

  &:has(:checked) { border-color: var(--gold); box-shadow: 0 0 0 1px var(--gold) }
  &:has(:focus-visible) { outline: 2px solid var(--cream); outline-offset: 2px }
}

.swatch { width: 100%; height: 1.6rem; border-radius: 0.2rem }
.swatch-airmail { background: repeating-linear-gradient(135deg, #cf4a41 0 6px, #fdf7e7 0 12px, #35609f 0 18px, #fdf7e7 0 24px) }
.swatch-garden { background: linear-gradient(#fbdde0 60%, #8fbf7f 0) }
.swatch-seaside { background: linear-gradient(#ffd9b0 60%, #4fa9bf 0) }
.swatch-night { background: radial-gradient(circle at 72% 45%, #fdf2cf 5px, transparent 6px), linear-gradient(90deg, #5b2f6b, #15507a) }
