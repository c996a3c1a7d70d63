.options { display: grid; gap: 0.4rem; }
.sample { color: var(--muted-foreground); }

@media (max-width: 44rem) {
  .sample { order: 1; flex-basis: 100%; }
}
