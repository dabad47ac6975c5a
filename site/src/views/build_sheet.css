.sheet { display: grid; grid-template-columns: minmax(0, 1fr); gap: 0.75rem; padding: 1rem 1.25rem 1.25rem }
header { display: flex; align-items: start; justify-content: space-between; gap: 1rem }
header button { flex: none }
h2, p { margin: 0 }
h2 { font-size: 1.3rem }
.portrait { display: none }
.badge { margin-inline-start: 0.5rem }
.sheet :global(:is(thead, tr, th, td)) { background: none }

.sum {
  display: grid;
  grid-template-columns: 1fr auto auto;
  gap: 1.5rem;
  align-items: baseline;
  margin-top: -0.8rem;
  padding-block: 0.75rem 0.25rem;
  border-top: 2px solid var(--foreground);
}

.sum strong { font-size: 1.3rem; font-variant-numeric: tabular-nums }

@media screen and (max-width: 34rem) {
  .sheet { padding-inline: 0.75rem }
  /* There's no room for the weights. */
  .sheet :global(tr > :nth-child(3)) { display: none }
}

@media print {
  /* A grid wouldn't make room for what a page break adds to the table, such as its head again. */
  .sheet { display: block }
  header button { display: none }
  .portrait { display: block; width: min(10cm, 100%); margin: 0.5rem auto; break-inside: avoid }

  /* On a touch screen the rows are tall enough for a finger, which is too tall for one page. */
  .sheet :global(:is(tr, th, td)) { height: 2rem; padding-block: 0 }
  .sum { margin-block: 0 0.75rem; break-inside: avoid; break-before: avoid }
}
