.gears { container-type: inline-size; padding: 1rem 1.25rem 1.25rem }
header { display: flex; flex-wrap: wrap; align-items: start; justify-content: space-between; gap: 0.5rem 1rem }
h2, h3, p { margin: 0 }
h2 { font-size: 1.3rem }
.pace, .pace label { display: flex; flex-wrap: wrap; align-items: center; gap: 0.75rem }
.pace input { width: 7rem }
.key { font-size: 0.8rem }

.ladder { display: grid; margin-block: 1.25rem 0.25rem }
.rung { display: grid; grid-template-columns: 4.75rem 1fr }
.rung h3 { font-size: 0.85rem; line-height: 1.7rem }
.track { position: relative; height: 3.75rem; margin-right: 1rem }
.track::before { content: ""; position: absolute; inset: 0.8rem 0 auto; border: 1px solid var(--border) }

.gear {
  position: absolute;
  inset: 0 auto auto var(--along);
  display: flex;
  flex-direction: column;
  align-items: center;
  gap: 0.1rem;
  width: auto;
  min-height: 0;
  padding: 0;
  translate: -50% 0;
  transition: inset 0.4s;
}

.gear b {
  display: grid;
  place-content: center;
  width: 1.7rem;
  height: 1.7rem;
  border: 2px solid var(--primary-text);
  border-radius: 50%;
  background: var(--card);
  font-size: 0.78rem;
}

.gear small { color: var(--muted-foreground); font-size: 0.72rem; font-variant-numeric: tabular-nums }
.gear:hover b { background: var(--accent) }

@media screen {
  .gear[aria-pressed=true] b { background: var(--primary); color: var(--primary-foreground) }
}

.engaged { display: grid; grid-template-columns: 3fr 2fr; gap: 1rem 1.5rem; align-items: center; margin-top: 1rem }
.close-up { width: 100%; border-radius: 10px; background: var(--paper) }
.readout dl { display: grid; grid-template-columns: 1fr auto; gap: 0; margin: 0 0 0.75rem }
.readout dt, .readout dd { margin: 0; padding-block: 0.4rem; border-bottom: 1px solid var(--border) }
.readout dt { color: var(--muted-foreground); font-weight: 400 }
.readout dd { font-weight: 600; font-variant-numeric: tabular-nums; text-align: end }

/* Where the closest gears would touch, the chart stands on end. */
@media screen {
  @container (max-width: 44rem) {
    .ladder { grid-auto-flow: column; grid-auto-columns: 1fr }
    .rung { grid-template-columns: 4rem; justify-content: center }
    .track { height: 38rem; margin: 1.25rem 0 1.5rem }
    .track::before { inset: 0 auto 0 0.8rem }
    .gear { inset: var(--along) auto auto 0; flex-direction: row; gap: 0.4rem; translate: 0 -50% }
  }

  /* One ring's gears are farther apart, so they still fit across if they have the whole width. */
  @container (31rem <= width <= 44rem) {
    .single .rung { grid-template-columns: 1fr }
    .single .track { height: 3.75rem; margin: 0.25rem 0.85rem 0 }
    .single .track::before { inset: 0.8rem 0 auto }
    .single .gear { inset: 0 auto auto var(--along); flex-direction: column; gap: 0.1rem; translate: -50% 0 }
  }

  @container (max-width: 30rem) {
    .engaged { grid-template-columns: 1fr }
  }
}

@media print {
  .gears { break-inside: avoid }
  .pace, .engaged, .key span { display: none }

  /* On paper the chart always lies across, so it shrinks until the closest gears don't touch. */
  .ladder { --unit: min(1rem, 2.1cqw) }
  .rung { grid-template-columns: calc(4.75 * var(--unit)) 1fr }
  .rung h3 { font-size: calc(0.85 * var(--unit)); line-height: calc(1.7 * var(--unit)) }
  .track::before { top: calc(0.8 * var(--unit)) }
  .gear b { width: calc(1.7 * var(--unit)); height: calc(1.7 * var(--unit)); font-size: calc(0.78 * var(--unit)) }
  .gear small { font-size: calc(0.72 * var(--unit)) }
}
