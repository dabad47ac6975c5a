.showroom { width: 60rem; max-width: calc(100vw - 1.5rem) }
.floor { display: grid; grid-template-columns: repeat(4, 1fr); gap: 1rem 0.75rem }
.floor button { display: grid; grid-template-columns: 1fr; gap: 0; padding: 0; text-align: center }

.picture {
  margin-bottom: 0.4rem;
  border: 1px solid var(--border);
  border-radius: 10px;
  background: var(--paper);
}

button:hover .picture { border-color: var(--primary); box-shadow: 0 0 0 1px var(--primary) }

.earlier { margin-top: 1rem; padding-top: 1rem; border-top: 1px solid var(--border) }
.earlier h2 { margin: 0; font-size: 1.05rem }
.earlier p { margin: 0.25rem 0 0.75rem }
.earlier .floor { grid-template-columns: repeat(5, 1fr); margin: 0; padding: 0; list-style: none }
.earlier li { min-width: 0; margin: 0 }
.earlier button { width: 100%; white-space: normal }

.unopened {
  display: grid;
  align-content: start;
  gap: 0.25rem;
  padding: 0.5rem;
  border: 1px dashed var(--input);
  border-radius: 10px;
  font-size: 0.85rem;
  overflow-wrap: anywhere;
}

.unopened code { padding: 0; background: none; user-select: all }

@media (max-width: 44rem) {
  .floor, .earlier .floor { grid-template-columns: 1fr 1fr }
}
