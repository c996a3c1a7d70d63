.options { display: grid; gap: 0.4rem; }
.sample { color: var(--muted-foreground); }

.unread {
  display: flex;
  flex-wrap: wrap;
  align-items: center;
  justify-content: space-between;
  gap: 0.5rem 1rem;
  margin-block: 0.5rem;
}

@media (max-width: 44rem) {
  .sample { order: 1; flex-basis: 100%; }
}
