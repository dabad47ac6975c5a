p, li { margin: 0 }

.problems {
  display: grid;
  gap: 0.5rem;
  margin: 0;
  padding: 0.65rem 0.75rem;
  border-radius: 10px;
  background: var(--destructive-soft);
  font-size: 0.85rem;
  list-style: none;
}

.problems li { display: grid; grid-template-columns: auto 1fr auto; gap: 0.55rem; align-items: start }
.no-way { padding: 0.35rem 0.6rem; border-radius: 7px; background: var(--warning-soft); font-size: 0.85rem }
