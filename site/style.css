@import "stet/look";

@palette { color: #f2c14e; gray: warm }

:root {
  color-scheme: dark;
  --mat: #17453b;
  --rule: rgb(255 255 255 / 0.045);
  --cream: #fff6df;
  --faded: #b9d2c8;
  --gold: #f2c14e;
  --panel: rgb(4 28 23 / 0.6);
  --edge: rgb(255 246 223 / 0.16);
  --serif: "Iowan Old Style", Palatino, "Palatino Linotype", Georgia, "Liberation Serif", serif;
}

/* The page is a cutting mat. */
body {
  min-height: 100dvh;
  background:
    radial-gradient(ellipse at 40% 40%, transparent 30%, rgb(0 16 12 / 0.5)),
    linear-gradient(var(--rule) 1px, transparent 1px) 0 0 / 32px 32px,
    linear-gradient(90deg, var(--rule) 1px, transparent 1px) 0 0 / 32px 32px,
    var(--mat);
}

.app {
  --top-bar: 3.75rem;
  --muted-foreground: var(--faded);
  --popover: #0f332b;
  --card: #0f332b;
  --border: var(--edge);
  max-width: 110rem;
  margin-inline: auto;
  padding-inline: clamp(0.6rem, 2.2vw, 2rem);
  background: none;
  color: var(--cream);
}

h1, h2 {
  margin: 0;
  font: italic 500 clamp(1.25rem, 2.6vw, 2rem) / 1.15 var(--serif);
  letter-spacing: 0;
}

dialog h2 { margin-bottom: 0.9rem; overflow-wrap: anywhere }

:is(button, .button):not(.primary, .plain, .ghost) {
  border: 1px solid var(--edge);
  background: var(--panel);
  color: var(--cream);

  &:hover:not(:disabled) { border-color: var(--cream) }
  &[aria-disabled="true"] { opacity: 0.5 }
  &[aria-pressed="true"] { border-color: var(--gold); color: var(--gold) }
}

.top-bar {
  display: flex;
  align-items: center;
  gap: 0.4rem;
  height: var(--top-bar);
}

.wordmark {
  margin-inline-end: auto;
  color: var(--gold);
  font: italic 700 1.6rem var(--serif);
  text-decoration: none;
  white-space: nowrap;

  span { color: var(--faded); font-size: 1.1rem; font-weight: 400 }
}

@media (max-width: 30rem) {
  .wordmark span { display: none }
}

/* At the foot of the window, it would cover the game's tools. */
.unsaved {
  position: fixed;
  z-index: 10;
  inset: 0.3rem 0.6rem auto;
  display: flex;
  align-items: center;
  gap: 0.8rem;
  width: fit-content;
  margin: 0 auto;
  padding: 0.5rem 0.5rem 0.5rem 1rem;
  border-radius: 0.6rem;
  background: var(--cream);
  color: var(--mat);

  button { flex: none; --panel: var(--mat) }
}

canvas { display: block; width: 100% }

/* This is the shape of the desk in layout.stet. */
.board { aspect-ratio: 1420 / 900 }

.notice {
  display: grid;
  justify-items: center;
  gap: 1rem;
  max-width: 32rem;
  margin: 18vh auto 0;
  text-align: center;
}
