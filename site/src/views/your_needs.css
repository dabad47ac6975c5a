/* What changes on a phone is in site/phone.css. */

.needs {
  display: grid;
  grid-template-columns: 1fr minmax(0, 12rem) 8.5rem;
  gap: 0.4rem 0.75rem;
  align-items: center;
  outline: none;
  padding: 0.6rem 0.9rem 0.75rem;
}

h2, p { margin: 0 }
h2 { font-size: 1.3rem }
form, .hills { display: grid; grid-template-columns: minmax(0, 1fr); gap: 0.1rem; margin: 0 }
label { font-size: 0.85rem }
input { min-width: 0 }
.alert, .standings { grid-column: 1 / -1 }
.alert { margin-block: 0.2rem; padding: 0.5rem 0.7rem; font-size: 0.85rem }
.standings:has(+ .meet) { grid-column: 1 / -2 }
.meet { padding-inline: 0.5rem }
.standings { display: grid; gap: 0.25rem }
.standings:not(:has(p)) { position: absolute }

.standing { --tone: var(--success); display: flex; gap: 0.35rem; font-size: 0.85rem }
.standing.missed { --tone: var(--destructive) }
.standing b, .standing :global(svg) { color: var(--tone) }
.standing :global(svg) { flex: none; margin-top: 0.15rem }
