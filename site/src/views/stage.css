.stage {
  position: relative;
  height: var(--stage-height);
  overflow: hidden;
  background: var(--paper);
}

.finish {
  display: flex;
  flex-wrap: wrap;
  justify-content: space-between;
  gap: 0.5rem 1rem;
  padding-inline: 0.25rem;
}

.choice { display: flex; align-items: center; gap: 0.45rem }
.choice span { font-size: 0.85rem }
.swatch { width: 1.6rem; height: 1.6rem; min-height: 0; padding: 0; border-radius: 50% }
.swatch[aria-pressed=true] { box-shadow: 0 0 0 2px var(--desk), 0 0 0 4px var(--foreground) }
