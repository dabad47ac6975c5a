.catalog {
  display: flex;
  flex-direction: column;
  overflow: hidden;
}

.slots {
  display: grid;
  flex: none;
  grid-template-columns: repeat(4, 1fr);
  gap: 3px;
  padding: 0.5rem;
  border-bottom: 1px solid var(--border);
  box-shadow: none;
}

.slots :global([role=tab]) {
  justify-content: center;
  min-height: 2.1rem;
  margin: 0;
  padding: 0;
  border: 0;
  border-radius: 8px;
  box-shadow: none;
  background: var(--muted);
  color: var(--foreground);
  font-size: 0.85rem;
}

.slots :global([role=tab][aria-selected=true]) {
  background: var(--primary);
  color: var(--primary-foreground);
}

.slots :global(svg) { width: 0.8rem; height: 0.8rem; margin-inline-start: 0.2rem }
.lock { flex: none }

.drawer { --drawer-padding: 0.9rem; display: grid; min-height: 0; margin: 0; padding: 0 }
.drawer > :global(*) { overflow-y: auto; padding: var(--drawer-padding) }

.shelf header {
  display: flex;
  align-items: start;
  justify-content: space-between;
  gap: 0.75rem;
}

/* On a desk the shelf scrolls by itself, and the Fitted line sticks to its top. This much is kept
   clear there, so that a part which is scrolled to doesn't end up under that line. */
.shelf { --fitted-room: 2.25rem; scroll-padding-top: var(--fitted-room) }

.fitted {
  /* It covers the shelf's padding, above and beside it, or the parts would show there as they pass. */
  position: sticky;
  top: calc(-1 * var(--drawer-padding));
  z-index: 1;
  margin: 0 calc(-1 * var(--drawer-padding)) 2px;
  padding: 0.35rem var(--drawer-padding);
  /* The room is for this very line. Otherwise it would seem hidden while it's stuck, and
     answer.stet's scrolling to it would move the shelf. */
  scroll-margin-top: calc(-1 * var(--fitted-room));
  background: var(--card);
  color: var(--primary-text);
  font-size: 0.9rem;
}

.shelf h2 { margin: 0; font-size: 1.3rem }
.shelf header p { font-size: 0.85rem }
.shelf ul { display: grid; gap: 0.4rem; margin: 0; padding: 0; list-style: none }
.shelf li { margin: 0 }

.part {
  display: grid;
  grid-template-columns: 3.75rem 1fr auto;
  gap: 0.1rem 0.7rem;
  align-items: start;
  width: 100%;
  padding: 0.45rem 0.6rem 0.45rem 0.45rem;
  border: 1px solid var(--border);
  border-radius: 10px;
  text-align: start;
  white-space: normal;
}

.part:hover { border-color: var(--primary) }

.part[aria-pressed=true] {
  border-color: var(--primary);
  box-shadow: 0 0 0 1px var(--primary);
  background: color-mix(in srgb, var(--primary) 6%, var(--card));
}

.picture { display: grid; grid-row: span 2; align-self: center; border-radius: 7px; background: var(--paper) }
.part small { font-size: 0.78rem; line-height: 1.3 }
.breaks { display: flex; flex-wrap: wrap; grid-column: 2 / -1; gap: 0.25rem; margin-top: 0.15rem }
.price, .verdict { justify-self: end; font-variant-numeric: tabular-nums }

/* In a narrow window it's the page that scrolls, and style.css has it stop a gap below the drawing. */
@media (max-width: 56rem) {
  .catalog, .drawer > :global(*) { overflow: visible }

  /* The line sticks just below the drawing, which is in that gap, so again it takes the room back.
     If it's scrolled to from above, it stops a little short of the screen's edge. */
  .fitted { top: var(--drawing-bottom); scroll-margin-block: calc(-1 * var(--drawing-gap)) 0.5rem }

  /* A part has to clear the line too, and the gap is already some of that room. */
  .part { scroll-margin-top: calc(var(--fitted-room) - var(--drawing-gap)) }
}
