.catalog {
  display: flex;
  flex-direction: column;
  overflow: hidden;
}

.slots {
  display: grid;
  flex: none;
  grid-template-columns: repeat(4, 1fr);
  gap: 3px;
  padding: 0.5rem;
  border-bottom: 1px solid var(--border);
  box-shadow: none;
}

.slots :global([role=tab]) {
  justify-content: center;
  min-height: 2.1rem;
  margin: 0;
  padding: 0;
  border: 0;
  border-radius: 8px;
  box-shadow: none;
  background: var(--muted);
  color: var(--foreground);
  font-size: 0.85rem;
}

.slots :global([role=tab][aria-selected=true]) {
  background: var(--primary);
  color: var(--primary-foreground);
}

.slots :global(svg) { width: 0.8rem; height: 0.8rem; margin-inline-start: 0.2rem }
.lock { flex: none }

.drawer { display: grid; min-height: 0; margin: 0; padding: 0 }
.drawer > :global(*) { overflow-y: auto; padding: 0.9rem }

.shelf header {
  display: flex;
  align-items: start;
  justify-content: space-between;
  gap: 0.75rem;
}

.shelf { scroll-padding-top: 2.25rem }

.fitted {
  position: sticky;
  top: -0.9rem;
  z-index: 1;
  margin: 0 -0.9rem 2px;
  scroll-margin-top: -2.25rem;
  padding: 0.35rem 0.9rem;
  background: var(--card);
  color: var(--primary-text);
  font-size: 0.9rem;
}

.shelf h2 { margin: 0; font-size: 1.3rem }
.shelf header p { font-size: 0.85rem }
.shelf ul { display: grid; gap: 0.4rem; margin: 0; padding: 0; list-style: none }
.shelf li { margin: 0 }

.part {
  display: grid;
  grid-template-columns: 3.75rem 1fr auto;
  gap: 0.1rem 0.7rem;
  align-items: start;
  width: 100%;
  padding: 0.45rem 0.6rem 0.45rem 0.45rem;
  border: 1px solid var(--border);
  border-radius: 10px;
  text-align: start;
  white-space: normal;
}

.part:hover { border-color: var(--primary) }

.part[aria-pressed=true] {
  border-color: var(--primary);
  box-shadow: 0 0 0 1px var(--primary);
  background: color-mix(in srgb, var(--primary) 6%, var(--card));
}

.picture { display: grid; grid-row: span 2; align-self: center; border-radius: 7px; background: var(--paper) }
.part small { font-size: 0.78rem; line-height: 1.3 }
.breaks { display: flex; flex-wrap: wrap; grid-column: 2 / -1; gap: 0.25rem; margin-top: 0.15rem }
.price, .verdict { justify-self: end; font-variant-numeric: tabular-nums }

@media (max-width: 56rem) {
  .catalog, .drawer > :global(*) { overflow: visible }
  .fitted { top: var(--drawing-bottom); scroll-margin-block: -0.75rem 0.5rem }
  .part { scroll-margin-top: 1.5rem }
}
