.run-up { display: grid; grid-template-columns: minmax(0, 1fr); gap: 0.75rem; }
header { display: flex; align-items: center; gap: 0 0.5rem; }
.run-up > header { flex-wrap: wrap; justify-content: space-between; }

.evenings {
  display: grid;
  grid-template-columns: repeat(auto-fill, minmax(min(100%, 19rem), 1fr));
  gap: 0.75rem;
}

.evening {
  display: grid;
  grid-template-columns: minmax(0, 1fr);
  align-content: start;
  gap: 0.5rem;
  padding: 0.6rem 1rem 1rem;
  border-radius: 12px;
  background: var(--sheet);
  box-shadow: 0 0 0 1px var(--border);
  overflow-wrap: anywhere;
}

.evening > header { margin-right: -0.5rem; }
.evening > header h3 { font-size: 1.3rem; }
.evening button { flex: none; }
.terms { margin-top: -0.6rem; font-size: 0.82rem; }

.outcome { padding: 0.5rem 0.75rem; border-radius: 8px; background: var(--paper); font-size: 0.82rem; }
.outcome small { display: block; color: var(--muted-foreground); font-size: inherit; }
