header, footer { display: flex; align-items: center; justify-content: space-between; gap: 0.75rem }
header button { flex: none }
h3, p, li { margin: 0 }
h3 { font-size: 0.75rem; letter-spacing: 0.06em; text-transform: uppercase; color: var(--primary-text) }
ol { display: grid; gap: 0.5rem; margin: 0; padding: 0; list-style: none }
li { display: grid; grid-template-columns: auto 1fr auto; gap: 0.55rem; align-items: start }
small { display: block; font-size: 0.78rem; line-height: 1.35 }

.offer {
  display: grid;
  gap: 0.5rem;
  padding: 0.5rem 0.75rem 0.75rem;
  border: 1px solid var(--border);
  border-radius: 10px;
}

/* What's scrolled to is an offer's heading, so this brings its first lines along. */
.offer header { scroll-margin-bottom: 8svh }

.offer.previewed { border-color: var(--primary); box-shadow: 0 0 0 1px var(--primary) }
.offer footer { padding-top: 0.6rem; border-top: 1px dashed var(--border) }
.new-frame { padding: 0.35rem 0.6rem; border-radius: 7px; background: var(--warning-soft); font-size: 0.85rem }
.gearing { font-size: 0.85rem; font-variant-numeric: tabular-nums }
.gearing + .gearing { margin-top: -0.45rem }
.misses-none { color: var(--success); font-size: 0.85rem; font-weight: 600 }
.different { margin-top: 0.2rem }
.swap { position: relative; font-size: 0.88rem }
.swap strong { white-space: nowrap }

/* A line joins each swap to the next. */
.swap:not(:last-child)::before {
  content: "";
  position: absolute;
  inset: 1.3rem auto -0.5rem calc(0.65rem - 1px);
  border-left: 2px solid var(--border);
}
