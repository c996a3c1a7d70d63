.stages { display: grid; grid-template-columns: repeat(3, minmax(0, 1fr)); gap: 0.75rem; }

.stage {
  display: flex;
  flex-direction: column;
  gap: 0.5rem;
  padding: 0.5rem;
  border-top: 4px solid var(--tone);
  border-radius: 4px 4px 12px 12px;
  background: var(--well);
}

header { display: flex; align-items: baseline; justify-content: space-between; gap: 0.5rem; }
.stage > header { padding: 0.25rem 0.35rem 0; }
h2 { color: var(--tone); }
h3 { overflow-wrap: anywhere; }
.title { font: inherit; text-transform: inherit; text-align: start; }
.title:hover { background: none; text-decoration: underline; }
.title :global(svg) { color: var(--muted-foreground); }
.sum, .length { color: var(--muted-foreground); font-variant-numeric: tabular-nums; font-weight: 600; }
.nothing { padding: 1.5rem 0.5rem 0; color: var(--muted-foreground); text-align: center; }

.cards { display: flex; flex: 1; flex-direction: column; gap: 0.5rem; min-height: 1.5rem; }

/* The handle moves up beside the title, so that the cast gets the card's whole width. */
.cards > :global(li) { position: relative; display: block; padding: 0; background: var(--sheet); }
.cards > :global(li > button) { position: absolute; top: 0.25rem; left: 0; }

.routine { display: grid; grid-template-columns: minmax(0, 1fr); gap: 0.5rem; padding: 0.6rem; }
.routine > header { padding-left: 1.4rem; }
.routine > .tag { justify-self: start; }
.advance { justify-self: end; margin: -0.25rem; }

@media (max-width: 48rem) {
  .stages { grid-template-columns: minmax(0, 1fr); }
}
