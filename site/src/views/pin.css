.pin {
  display: grid;
  place-content: center;
  width: 1.3rem;
  height: 1.3rem;
  border-radius: 50%;
  background: var(--foreground);
  color: var(--card);
  font-size: 0.75rem;
  font-weight: 700;
}

.pin.problem { background: var(--destructive-fill); color: var(--destructive-foreground) }
