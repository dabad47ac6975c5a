@import "stet/look";
@import "./phone.css";

@palette { color: #14707d; gray: warm }

:root {
  --font-heading: "Iowan Old Style", "Palatino Linotype", Palatino, Georgia, serif;
  --radius: 10px;
  --desk: light-dark(#f4f0e8, #171614);
  /* Drawings stay on light paper in dark mode too, or their black tires would vanish. */
  --paper: light-dark(#fcf9f2, #e4ded0);
  --ink: #2c2a26;
  --pencil: #6b655a;
  --bar-height: 3.75rem;
  --drawing-gap: 0.75rem;
  --stage-height: clamp(20rem, 100dvh - 17rem, 44vw);
}

/* In a narrow window the drawing sticks to the top. phone.css goes on from here. */
@media screen and (max-width: 56rem) {
  :root {
    --stage-height: min(66vw, 34svh);
    --drawing-bottom: calc(var(--stage-height) + 0.5rem);
    /* This keeps whatever is scrolled to from ending up under the drawing. */
    scroll-padding-top: calc(var(--drawing-bottom) + var(--drawing-gap));
  }
}

/* The paper is no larger for a browser that's set to larger text. */
@media print {
  :root { font-size: 12pt }
}

body { background: var(--desk) }

.panel {
  background: var(--card);
  border: 1px solid var(--border);
  border-radius: 14px;
}
