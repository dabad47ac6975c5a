.page {
  max-width: 100rem;
  margin-inline: auto;
  padding: 0 1rem 1rem;
}

.bar {
  position: sticky;
  top: 0;
  z-index: 3;
  display: flex;
  align-items: center;
  gap: 0.25rem 1rem;
  min-height: var(--bar-height);
  background: var(--desk);
}

h1 { margin: 0; display: flex; flex: 1; align-items: center; gap: 0.6rem; font-size: 1.5rem; white-space: nowrap }
h1 :global(svg) { width: 1.2em; height: 1.2em; color: var(--primary-text) }
.total { font-size: 1.35rem; font-weight: 700; font-variant-numeric: tabular-nums }

main {
  display: grid;
  grid-template-columns: minmax(0, 1fr) clamp(22rem, 31vw, 28rem);
  grid-template-rows: auto auto auto 1fr;
  gap: 0.75rem 1rem;
}

.builder { display: contents }
.results { display: grid; grid-template-columns: minmax(0, 1fr); gap: 0.75rem; align-content: start }

.parts {
  position: sticky;
  top: var(--bar-height);
  display: grid;
  grid-area: 1 / 2 / span 4;
  height: calc(100dvh - var(--bar-height) - 1rem);
}

/* In a narrow window it's the drawing that stays in view, while the catalog scrolls under it.
   site/phone.css changes that for a phone that's held sideways. */
@media screen and (max-width: 56rem) {
  .page { padding-inline: 0.6rem }
  .bar { position: static; flex-wrap: wrap; padding-block: 0.5rem }
  h1, .total { font-size: 1.1rem }
  main, .builder { display: flex; flex-direction: column; gap: 0.75rem }
  .drawing { position: sticky; top: 0; z-index: 2; padding-block: 0.25rem; background: var(--desk) }
  .parts { position: static; height: auto }
}

/* A printout has the build sheet, and then the gear chart. */
@media print {
  .bar, .builder, main :global(.checks) { display: none }
  main { display: block }
  .results { display: flex; flex-direction: column }
  .results :global(.sheet) { order: -1 }
}
