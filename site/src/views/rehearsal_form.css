.section { display: grid; gap: 0.35rem; padding: 0.6rem 0.75rem; border-radius: 10px; background: var(--paper); }

header { display: flex; align-items: center; gap: 0.35rem; }
h3 { flex: 1; overflow-wrap: anywhere; }
header select { width: auto; }

.line { display: grid; grid-template-columns: 6rem minmax(0, 1fr) 12.5rem; align-items: center; gap: 0.25rem 0.5rem; }
.line select { width: 100%; min-width: 0; }
.line small { text-align: center; }
.part { overflow-wrap: anywhere; }

@media (max-width: 34rem) {
  .line { grid-template-columns: minmax(0, 1fr) 10.5rem; }
  header { flex-wrap: wrap; }
  header select { order: 1; width: 100%; }
  .part { grid-column: 1 / -1; }
}
