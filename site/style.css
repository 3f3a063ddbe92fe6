@import "stet/look";

@palette { color: #f2c14e; gray: warm }

:root {
  color-scheme: dark;
  --mat: #17453b;
  --rule: rgb(255 255 255 / 0.045);
}

/* The page is a cutting mat. */
body {
  min-height: 100dvh;
  background:
    radial-gradient(ellipse at 40% 40%, transparent 30%, rgb(0 16 12 / 0.5)),
    linear-gradient(var(--rule) 1px, transparent 1px) 0 0 / 32px 32px,
    linear-gradient(90deg, var(--rule) 1px, transparent 1px) 0 0 / 32px 32px,
    var(--mat);
}

/* This is the shape of the desk in layout.stet. */
.board {
  display: block;
  width: 100%;
  aspect-ratio: 1420 / 900;
}
