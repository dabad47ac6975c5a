/* What changes on a phone is in site/phone.css. */

.stage {
  position: relative;
  container-type: size;
  height: var(--stage-height);
  overflow: hidden;
  background: var(--paper);
}

.stage svg { width: 100%; height: 100%; overflow: visible }
.stage :global(.bicycle) { cursor: pointer; transition: color 0.4s }
.stage :global(.halo) { transition: fill 0.4s }

.corner { position: absolute; inset: auto auto 0.5rem 0.5rem; background: none }
.caption { position: absolute; inset: 0.9rem auto auto 1.1rem; background: none; pointer-events: none }
.caption h2 { margin: 0; color: var(--ink); font-family: var(--font-heading); font-size: clamp(1rem, 2.1vw, 1.75rem) }
.caption p { margin: 0 0 0.3rem; color: var(--pencil); font-size: clamp(0.7rem, 1.2vw, 0.9rem) }

.finish {
  display: flex;
  flex-wrap: wrap;
  justify-content: space-between;
  gap: 0.5rem 1rem;
  padding-inline: 0.25rem;
}

.choice { display: flex; flex-wrap: wrap; align-items: center; gap: 0.45rem }
.choice span { font-size: 0.85rem }
.swatch { width: 1.6rem; height: 1.6rem; min-height: 0; padding: 0; border-radius: 50% }
.swatch[aria-pressed=true] { box-shadow: 0 0 0 2px var(--desk), 0 0 0 4px var(--foreground) }

/* It has a line of its own below the size buttons, so they stay put as it comes and goes. */
.sizing { display: flex; flex-basis: 100%; justify-content: end }
.sizing:not(:has(p)) { position: absolute }

.wrong-size {
  display: flex;
  align-items: center;
  gap: 0.35rem;
  margin: 0;
  padding: 0.3rem 0.6rem;
  border-radius: 7px;
  background: var(--warning-soft);
  font-size: 0.85rem;
}

.wrong-size :global(svg) { flex: none }
