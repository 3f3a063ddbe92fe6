.play {
  display: grid;
  grid-template-areas: "heading" "stage" "tools" "side";
  grid-template-columns: minmax(0, 1fr);
  gap: 0.6rem 2rem;
  padding-bottom: 1rem;
}

.heading {
  grid-area: heading;
  display: flex;
  align-items: center;
  justify-content: space-between;
  gap: 1rem;

  h1 { min-width: 0; overflow-wrap: anywhere }
}

.title { display: flex; flex-wrap: wrap; align-items: center; gap: 0.4rem 1rem; min-width: 0 }

.figures {
  display: flex;
  gap: clamp(0.8rem, 2vw, 1.8rem);
  margin: 0;
  text-align: center;

  dt { color: var(--faded); font-size: 0.7rem; letter-spacing: 0.08em; text-transform: uppercase }
  dd { margin: 0; font: 700 clamp(1.2rem, 2.4vw, 1.7rem) / 1.1 var(--serif) }
}

.stage { grid-area: stage; align-self: center }
.side { grid-area: side; display: flex; flex-direction: column; justify-content: center; min-height: 0 }

/* There's room for two lines on a phone, so that a longer message doesn't move the cards. */
.message { min-height: 2.8em; margin: 0; text-align: center; line-height: 1.4; overflow-wrap: anywhere }

.tools {
  grid-area: tools;
  display: flex;
  flex-wrap: wrap;
  justify-content: center;
  gap: 0.5rem;
}

@media (min-width: 56rem), (min-width: 44rem) and (orientation: landscape) {
  .play {
    --height: max(100dvh - var(--top-bar), 24rem);
    grid-template:
      "heading side" auto
      "stage   side" minmax(0, 1fr)
      "tools   side" auto / minmax(0, 1fr) clamp(17rem, 30%, 30rem);
    height: var(--height);
  }

  /* The board takes what height the heading, the message and the tools leave. */
  .stage { width: min(100%, (var(--height) - 10.5rem) * 1420 / 900); justify-self: center }
  .message { min-height: 1.4em }
}
