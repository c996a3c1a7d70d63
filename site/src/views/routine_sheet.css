.routine-sheet { width: min(36rem, 100%); max-width: 100%; }

.content { --figure-width: 3.4rem; display: grid; grid-template-columns: minmax(0, 1fr); gap: 0.9rem; }

header { display: flex; align-items: center; gap: 0.6rem; }
h2 { overflow-wrap: anywhere; }
.end { margin-left: auto; }
hgroup { padding-top: 0.9rem; border-top: 1px solid var(--border); }

.choices { display: flex; flex-wrap: wrap; gap: 0.25rem; }
.part { flex-basis: 100%; }

.choice {
  display: grid;
  flex: 1 0 auto;
  max-width: 10rem;
  place-content: center;
  width: auto;
  padding: 0.2rem 0.3rem;
  border: 2px solid transparent;
  border-radius: 8px;
  background: var(--paper);
  font-size: 0.82rem;
  text-align: center;
}

.choice:hover { border-color: var(--sun); }
.choice.cast { border-color: var(--foreground); }
.choice[aria-pressed="true"] { background: var(--sun); color: var(--night); }
