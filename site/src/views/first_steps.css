.first-steps { display: flex; flex-wrap: wrap; gap: 0.75rem; margin-bottom: 1rem; }

li { display: flex; flex: 1 1 18rem; align-items: center; gap: 0.75rem; padding: 0.9rem; border-radius: 12px; background: var(--sheet); }
button { font-size: 1.05rem; font-weight: 600; text-decoration: underline; }

.count {
  display: grid;
  flex: 0 0 2.4rem;
  height: 2.4rem;
  place-content: center;
  border-radius: 50%;
  background: var(--sun);
  color: var(--night);
  font-size: 1.3rem;
}

.done .count { background: var(--well); color: inherit; }
