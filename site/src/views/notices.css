.notice {
  display: grid;
  grid-template-columns: minmax(0, 1fr) auto;
  align-items: start;
  gap: 0.75rem;
  margin-bottom: 0.75rem;
  overflow-wrap: anywhere;
}

p { margin: 0 }
code { display: inline-block; padding: 0; background: none; font-weight: 700; user-select: all }

@media print {
  .notice { display: none }
}
