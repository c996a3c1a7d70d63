.outlook {
  display: grid;
  grid-template-columns: repeat(auto-fit, minmax(min(100%, 19rem), 1fr));
  align-items: start;
  gap: 0.75rem 2.5rem;
  margin-bottom: 0.5rem;
  padding: 1rem;
  border: 2px solid var(--outline);
  border-radius: 12px;
  background: var(--sheet);
  box-shadow: 5px 5px 0 var(--sun);
  overflow-wrap: anywhere;
}

.outlook > button { justify-self: start; }
.outlook label { max-width: 24rem; }
.outlook select { width: 100%; min-width: 0; }

.promise { display: flex; align-items: center; gap: 0.9rem; line-height: 1.3; }
.promise strong { flex: none; font-size: 3rem; }
.promise b { display: block; }
#promise-gap { color: var(--muted-foreground); }

.left-out { display: grid; gap: 0.2rem; }
