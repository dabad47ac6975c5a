.toolbar { display: flex; gap: 0.15rem; white-space: nowrap }

@media (max-width: 56rem) {
  .toolbar { order: 1; flex-wrap: wrap; justify-content: space-between; width: 100% }
  .toolbar button:not(.icon) :global(svg) { display: none }
  .toolbar button { padding-inline: 0.3rem; font-size: 0.85rem }
}
