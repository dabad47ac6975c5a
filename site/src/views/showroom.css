.showroom { width: 60rem; max-width: calc(100vw - 1.5rem) }
.floor { display: grid; grid-template-columns: repeat(4, 1fr); gap: 1rem 0.75rem }
.floor button { display: grid; grid-template-columns: 1fr; gap: 0; padding: 0; text-align: center }

.picture {
  margin-bottom: 0.4rem;
  border: 1px solid var(--border);
  border-radius: 10px;
  background: var(--paper);
}

button:hover .picture { border-color: var(--primary); box-shadow: 0 0 0 1px var(--primary) }

@media (max-width: 44rem) {
  .floor { grid-template-columns: 1fr 1fr }
}
