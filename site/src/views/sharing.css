.share {
  display: flex;
  flex-wrap: wrap;
  align-items: center;
  justify-content: space-between;
  gap: 0.75rem;
  padding: 0.8rem 1rem;
  border: 1px dashed var(--input);
  border-radius: 10px;
}

.share p { display: grid; margin: 0 }
code { padding: 0; background: none; font-size: 1.3rem; font-weight: 700; user-select: all }
.entry { font-family: ui-monospace, monospace }
.picture { border-radius: 10px; background: var(--paper) }

@media print {
  .share { break-inside: avoid }
  .share .row { display: none }
}
