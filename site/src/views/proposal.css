.proposal {
  display: grid;
  grid-template-columns: minmax(0, 1fr);
  gap: 0.75rem;
  padding: 1rem;
  border: 2px solid var(--outline);
  border-radius: 12px;
  background: var(--sheet);
  box-shadow: 5px 5px 0 var(--sun);
  overflow-wrap: anywhere;
}

.booked { margin-top: -0.5rem; color: var(--muted-foreground); font-size: 0.82rem; }

.payoff, .idle { padding: 0.6rem 0.75rem; border-radius: 8px; background: var(--paper); }
.payoff { display: flex; align-items: center; gap: 0.75rem; line-height: 1.3; }
.payoff strong { flex: none; font-size: 2rem; }
.payoff small { display: block; color: var(--muted-foreground); }

.waiting { font-size: 0.82rem; }
h4 { margin: 0; color: var(--muted-foreground); font-size: inherit; font-weight: 500; }
