.offer-panel { display: grid; gap: 0.7rem; align-content: start; outline: none }
header { display: flex; align-items: center; justify-content: space-between; gap: 0.75rem }
header button { flex: none }
h2 { margin: 0; font-size: 1.15rem }
small { display: block; font-size: 0.78rem; line-height: 1.35 }

.blocked {
  display: grid;
  justify-items: center;
  gap: 0.75rem;
  padding: 1.5rem;
  border: 1px dashed var(--border);
  border-radius: 10px;
  text-align: center;
  scroll-margin-bottom: 0.5rem;
}

.blocked :global(p) { margin: 0 }
.unlock { height: auto; white-space: normal }
