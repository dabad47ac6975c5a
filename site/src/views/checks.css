.checks {
  display: grid;
  grid-template-columns: repeat(3, minmax(0, 1fr));
  gap: 0.75rem;
  margin: 0;
  padding: 0;
  list-style: none;
}

.check {
  --tone: var(--success);
  display: grid;
  align-content: start;
  gap: 0.1rem;
  margin: 0;
  padding: 0.7rem 0.9rem;
}

.check.failed { --tone: var(--destructive); border-color: var(--tone) }
h3 { display: flex; align-items: center; gap: 0.35rem; margin: 0; color: var(--tone); font-size: 0.85rem }
strong { font-size: 1.15rem }
small { color: var(--muted-foreground); font-size: 0.78rem }
.gauge { height: 6px; margin-block: 6px; border-radius: 3px; background: var(--border) }
.gauge div { height: 100%; border-radius: inherit; background: var(--tone); transition: width 0.4s }

@media (max-width: 34rem) {
  .checks { grid-template-columns: minmax(0, 1fr) }
}
