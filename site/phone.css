/* What a phone changes, beyond what any narrow window does. It's all here so that a phone is defined
   once, since a media query can't be given a name. These rules come before the views' own sheets, so
   each names a parent too, in order to outrank the rule that it changes. */

/* A phone is either upright, or held sideways. */
@media screen and (width <= 34rem), screen and (width <= 56rem) and (height <= 30rem) {
  .stage .corner { inset: 0.5rem 0.5rem auto auto }
  .stage .caption { inset: 0.5rem auto auto 0.7rem }
  .finish .choice { column-gap: 0.3rem }
  .finish .wrong-size { flex: 1 }

  .builder .needs {
    grid-template-columns: min-content minmax(0, 1fr) 5.75rem;
    gap: 0.3rem 0.5rem;
    padding: 0.35rem 0.6rem 0.55rem;
  }

  .needs h2 { font-size: 1rem; line-height: 1.15 }
  .needs .standings:has(+ .meet), .needs .meet { grid-column: 1 / -1 }

  /* Held sideways, it has no height to spare. So the drawing stays beside what scrolls, and can have
     the full height. */
  @media (width > 34rem) {
    html:root { --stage-height: calc(100svh - 5.75rem); --drawing-bottom: 0px }

    main .builder {
      display: grid;
      grid-template-columns: minmax(0, 1fr) clamp(18.75rem, 42vw, 22rem);
      grid-template-rows: auto auto 1fr;
      align-items: start;
    }

    .builder > .drawing { grid-row: span 3 }
    .builder > .parts { grid-area: 3 / 2 }

    /* The bicycle reaches the stage's edges, so these keep off its saddle and front wheel. */
    .stage .caption { top: 0.15rem }
    .stage :has(> button:not(.pedal)) { flex-direction: column; inset: 2.4rem 0.25rem auto auto }
  }

  /* Only the largest phones, held sideways, are over 50rem wide. They have room to go without the
     next two changes. */
  @media (width <= 50rem) {
    /* On a small stage the buttons would cover the wheels, and a pinch or a double tap zooms anyway. */
    .stage button:not(.pedal) { display: none }

    /* Beside the heading, the largest budget would be cut off. That's so on the narrowest upright
       phones, and sideways, where the panel shares the width with the drawing. */
    @media (width <= 22rem), (width > 34rem) {
      .builder .needs { grid-template-columns: minmax(0, 1fr) 5.75rem }
      .needs h2 { grid-column: 1 / -1 }
    }
  }
}
